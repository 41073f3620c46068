// Small hand-made histories for tests, the facts that they give, and a pin.
import time { Date }
import ./facts { Fact, FactId, Kind, facts_in }
import ./feats { Feat, Measure }
import ./findings { Topic }
import ./history { all_games }
import ./league { Fixture, Game }
import ./pins { Pin }
import ./rarity { Odds }
import ./scope { Scope, Selection }
import ./search { search }

pub const every_topic: List<Topic> = Feat.all.flat_map(feat => [
  Topic.streak(feat),
  Topic.first(feat),
  Topic.longest(feat),
]) + Measure.all.flat_map(measure => [Topic.latest(measure), Topic.biggest(measure)])

// The club whose histories these are, with no condition.
pub const corvale = Scope { team: :corvale }

// Corvale's home games against Fennick, a day apart from 1 January 2000, with these scores.
pub fn with_scores(scores: [(u8, u8)]) -> List<Game> {
  start = Date.of(2000, 1, 1) else panic("that's a date")
  List.filled_by(scores.size, i => Game {
    match_id: i,
    season: 1999,
    round: 0,
    date: start.plus_days(i) else panic("that's a date"),
    team: :corvale,
    opponent: :fennick,
    is_home: true,
    ground: :rook_lane,
    scored: scores[i].0,
    conceded: scores[i].1,
    crowd: 12_000,
  })
}

// The same from a form guide such as "WWDL", where a win is 1–0, a draw 1–1 and a defeat 0–1.
pub fn with_form(form: Str) -> List<Game> {
  with_scores(form.bytes.map(letter => (u8(Int(letter != 'L')), u8(Int(letter != 'W')))))
}

// The same games, while the last of them is being played.
pub fn in_play(take games: List<Game>) -> List<Game> {
  if edit games.last() is some(game) { game.is_in_play = true }
  games
}

// The fact on a topic that holds of these games. Without `odds`, they set their own.
pub fn fact_about(topic: Topic, games: [Game], scope: Scope = corvale, odds: Odds? = none) -> Fact {
  facts_in(games, scope, [topic], odds else Odds(games))[0]
}

// The list for a selection of these games, going by the whole league's odds.
pub fn listed(games: [Game], selection: Selection, kind: Kind?) -> List<Fact> {
  search(games, Odds(all_games()), selection).shortlist(kind, 30)
}

pub const glasshaven_v_elmsworth = Fixture { home: :glasshaven, away: :elmsworth }

pub const away_defeats = FactId {
  scope: Scope { team: :elmsworth, venue: :away },
  topic: :streak(:lost),
}

// A pin about those defeats, from that match, with any words.
pub fn keeping_up(line: Text) -> Pin {
  Pin { line, sort: :keeps_up(glasshaven_v_elmsworth, away_defeats) }
}
