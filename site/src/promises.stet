// What a commentator would be embarrassed by, stated over the games themselves. These claims don't
// lean on the idea of a mark, so they'd catch a mistake in how marks are defined.
import ./evidence { Role, exhibits, place_of, roles_by_match }
import ./facts { Fact, Kind }
import ./feats { Feat, Measure }
import ./findings { Finding, find, is_true_of }
import ./league { Game }
import ./marks { Contest, Mark, is_mark, is_run, is_single }
import ./match_search { search_match }
import ./matchday { Match }
import ./pins { Pin, pin_for, pinned_as, updated }
import ./ranking { Ranking, is_of_kind, merit }
import ./rarity { Odds }
import ./scope { Selection, has_no_earlier_match, is_tried }
import ./search { search }
import ./sentences { say, sentence }

spec fn all_have(feat: Feat, games: [Game], from: Int, to: Int) -> Bool {
  0 <= from < to <= games.size and every i in from..to { feat.holds(games[i]) }
}

// A run is never called an outright record if any other stretch of games was as long.
pub proof fn a_record_run_stands_alone(
  finding: Finding,
  feat: Feat,
  games: [Game],
  from: Size,
  to: Size,
) {
  require is_true_of(finding, games) and finding.topic.contest() == :run(feat)
  require finding.standing() == :record
  require all_have(feat, games, from, to) and to - from >= finding.mark.size
  claim from == finding.mark.from and to == finding.mark.to
  decreases games.size - (to - from)

  // For induction, the stretch grows a game at a time until it's a whole run.
  if from > 0 and feat.holds(games[from - 1]) {
    a_record_run_stands_alone(finding, feat, games, from - 1, to)
  } else if to < games.size and feat.holds(games[to]) {
    a_record_run_stands_alone(finding, feat, games, from, to + 1)
  } else {
    prove is_run(feat, games, Mark { from, to, size: to - from })
  }
}

// Nor is it if another run, of three or more, may reach back before the data.
pub proof fn an_outright_record_has_no_unseen_rival(fact: Fact, feat: Feat) {
  require fact.finding.topic.contest() == :run(feat) and fact.finding.mark.from > 0
  require all_have(feat, fact.games, 0, 3) and not has_no_earlier_match(fact.scope)
  claim fact.honor() != :outright_record
}

// A game is never called an outright record if any other game was as big.
pub proof fn a_record_game_stands_alone(
  finding: Finding,
  measure: Measure,
  games: [Game],
  at: Size,
) {
  require is_true_of(finding, games) and finding.topic.contest() == :single(measure)
  require finding.standing() == :record and at < games.size and at != finding.mark.from
  claim measure.size_of(games[at]) < measure.size_of(games[finding.mark.from])

  size = measure.size_of(games[at])
  prove size == 0 or is_single(measure, games, Mark { from: at, to: at + 1, size })
}

// A run's length is only given as exact if a game before it is known to have lacked the feat, or
// there can't have been one.
pub proof fn an_exact_run_has_a_known_start(fact: Fact, feat: Feat) {
  require fact.finding.topic.contest() == :run(feat) and not sentence(fact).has(:at_least)

  spec from = fact.finding.mark.from
  claim if from == 0 {
    has_no_earlier_match(fact.scope)
  } else {
    not feat.holds(fact.games[from - 1])
  }
}

// A run is never labeled as a best, even a joint one, if any stretch of games was longer.
pub proof fn a_labeled_run_was_never_bettered(fact: Fact, feat: Feat, from: Size, to: Size) {
  require fact.honor() is not none and fact.finding.topic.contest() == :run(feat)
  require all_have(feat, fact.games, from, to)
  claim to - from <= fact.counted().size
  decreases fact.games.size - (to - from)

  if from > 0 and feat.holds(fact.games[from - 1]) {
    a_labeled_run_was_never_bettered(fact, feat, from - 1, to)
  } else if to < fact.games.size and feat.holds(fact.games[to]) {
    a_labeled_run_was_never_bettered(fact, feat, from, to + 1)
  } else {
    prove is_run(feat, fact.games, Mark { from, to, size: to - from })
  }
}

// Nor is a game, if any other was bigger.
pub proof fn a_labeled_game_was_never_bettered(fact: Fact, measure: Measure, at: Size) {
  require fact.honor() is not none and fact.finding.topic.contest() == :single(measure)
  require at < fact.games.size
  claim measure.size_of(fact.games[at]) <= measure.size_of(fact.last_game())

  size = measure.size_of(fact.games[at])
  prove size == 0 or is_single(measure, fact.games, Mark { from: at, to: at + 1, size })
}

// A match is lit just when it's in one of the groups, and then in that group's color and no other.
pub proof fn a_match_is_lit_as_what_it_is(fact: Fact, at: Size, role: Role) {
  require at < fact.games.size
  require every other in 0..fact.games.size {
    other == at or fact.games[other].match_id != fact.games[at].match_id
  }

  claim (roles_by_match(exhibits(fact)).get(fact.games[at].match_id) == role)
    == (place_of(role, fact) is some((from, to)) and from <= at < to)
}

// Going by the sentences alone, one only goes above a plainer one if it's rarer.
pub proof fn more_hedging_needs_a_rarer_feat(
  ranking: Ranking,
  kind: Kind?,
  limit: Size,
  upper: Size,
  lower: Size,
) {
  spec listed = ranking.shortlist(kind, limit)
  claim if upper < lower < listed.size
      and sentence(listed[upper]).count(part => part.is_hedge())
        > sentence(listed[lower]).count(part => part.is_hedge()) {
    listed[upper].rarity > listed[lower].rarity
  }
}

// While the list has room, a fact is only left off it for a line that says as much.
pub proof fn nothing_is_dropped_for_a_weaker_line(
  ranking: Ranking,
  kind: Kind?,
  limit: Size,
  fact: Fact,
) {
  require ranking.facts.has(fact) and is_of_kind(fact, kind)

  spec listed = ranking.shortlist(kind, limit)
  claim listed.size == limit or listed.has(fact) or any line in listed { says_as_much(line, fact) }
}

// The line takes in the fact's matches, and is a record if the fact is. If the fact is a run, then
// anyone who hears the line knows that those matches made such a run.
spec fn says_as_much(line: Fact, fact: Fact) -> Bool {
  is_same_side = line.scope.team == fact.scope.team
  (every game in fact.counted() {
    any theirs in line.counted() { theirs.match_id == game.match_id }
  })
    and (fact.honor() is none or line.honor() is not none)
    and if fact.finding.topic.contest() is :run(unsaid) {
      line.finding.topic.contest() is :run(said) and every game: Game {
        if said.holds(game) {
          unsaid.holds(if is_same_side { game } else { game.reversed() })
        }
      }
    }
}

// A best that nothing has equaled is only left off the list for want of room, or for a line that
// says as much and has never been equaled either.
pub proof fn a_sole_best_never_gives_way_to_a_joint_one(
  ranking: Ranking,
  kind: Kind?,
  limit: Size,
  fact: Fact,
) {
  require ranking.facts.has(fact) and is_of_kind(fact, kind)
  require fact.honor() is not none and fact.finding.equal is none

  spec listed = ranking.shortlist(kind, limit)
  spec has_no_room = listed.size == limit and every line in listed { merit(line) >= merit(fact) }
  claim listed.has(fact) or has_no_room or any line in listed {
    says_as_much(line, fact) and line.finding.standing() == :record
  }
}

// The latest game is always sized up, if it has a size.
pub proof fn the_latest_game_is_never_missed(measure: Measure, games: [Game]) {
  require games.size >= 1 and measure.size_of(games[games.size - 1]) > 0
  claim find(:latest(measure), games) is not none

  last = games.size - 1
  prove is_single(measure, games, Mark {
    from: last,
    to: games.size,
    size: measure.size_of(games[last]),
  })
}

// A game that's bigger than the latest means that there's an old record to be found.
pub proof fn an_old_record_is_never_missed(measure: Measure, games: [Game], at: Size) {
  require at < games.size and measure.size_of(games[at]) > measure.size_of(games[games.size - 1])
  claim find(:biggest(measure), games) is not none

  prove is_single(measure, games, Mark { from: at, to: at + 1, size: measure.size_of(games[at]) })
}

// Under the selection's own conditions, the search has each record, whenever it was set or last
// equaled, and however common that is.
pub proof fn a_record_never_drops_out(all: [Game], odds: Odds, selection: Selection, fact: Fact) {
  require is_tried(fact.scope, selection) and fact.scope == selection.for_team(fact.scope.team)
  require fact.is_drawn_from(all) and fact.is_rated_by(odds) and tells_of_a_record(fact)
  claim search(all, odds, selection).facts.has(fact)
}

spec fn tells_of_a_record(fact: Fact) -> Bool {
  fact.finding.topic is not :first(_)
    and fact.finding.better is none
    and fact.games.size >= 5
    and if fact.finding.topic.contest() is :run(feat) {
      fact.counted().size >= 3
        and feat is :won | :unbeaten | :lost | :winless | :clean_sheet | :failed_to_score
    }
}

// `ended` is `games` at full time, by when the last of them may have had more goals.
spec fn is_an_ending(ended: [Game], games: [Game]) -> Bool {
  last = games.size - 1
  ended.size == games.size
    and last >= 0
    and (every i in 0..last { ended[i] == games[i] })
    and ended[last].scored >= games[last].scored
    and ended[last].conceded >= games[last].conceded
    and ended[last] == (Game {
      ..games[last],
      scored: ended[last].scored,
      conceded: ended[last].conceded,
      is_in_play: false,
    })
}

// If the sentence says "If it stays", the match ends at the score that it names.
spec fn ends_as_supposed(fact: Fact, ended: [Game]) -> Bool {
  end = ended[ended.size - 1]
  every part in sentence(fact) {
    if part is :if_it_stays(home, away) {
      (end.scored, end.conceded) == (if end.is_home { (home, away) } else { (away, home) })
    }
  }
}

// A line with "If it stays" is true if the match ends at that score, and one without is true
// however many more goals are scored. Its count, its last equal and its last better are all the
// same.
pub proof fn a_line_in_play_is_true_at_full_time(fact: Fact, ended: [Game]) {
  require fact.is_in_play() and is_an_ending(ended, fact.games) and ends_as_supposed(fact, ended)
  require sentence(fact) returns _
  claim is_true_of(fact.finding, ended)

  the_same_marks(fact.finding.topic.contest(), fact.games, ended)
}

// Games that a contest can't tell apart set the same marks in it.
proof fn the_same_marks(contest: Contest, games: [Game], others: [Game]) {
  require games.size == others.size and every i in 0..games.size {
    match contest {
      :run(feat) => feat.holds(games[i]) == feat.holds(others[i])
      :single(measure) => measure.size_of(games[i]) == measure.size_of(others[i])
    }
  }

  claim every mark: Mark {
    is_mark(contest, games, mark) == is_mark(contest, others, mark)
  }
}

// So at full time, the fact on that topic has the same comparison, label and doubt, and no "If it
// stays".
pub proof fn full_time_only_takes_away_the_hedge(fact: Fact, later: Fact) {
  require fact.is_in_play() and is_an_ending(later.games, fact.games)
  require ends_as_supposed(fact, later.games) and sentence(fact) returns _
  require later.scope == fact.scope and later.finding.topic == fact.finding.topic
  claim later.finding == fact.finding and not later.is_provisional()
  claim later.opening_run() == fact.opening_run() and later.honor() == fact.honor()

  a_line_in_play_is_true_at_full_time(fact, later.games)
}

// From kick-off, no line stops short of the match, has it at another score or stage, or is about a
// crowd.
pub proof fn every_line_counts_the_match(finished: [Game], odds: Odds, open: Match, fact: Fact) {
  require open.stage != :before_kick_off
  require search_match(open.added_to(finished), odds, open.fixture).facts.has(fact)
  claim open.score() is some(score) and fact.last_game().home_first() == (score.home, score.away)
  claim fact.last_game() == fact.latest_game() and fact.is_in_play() == (open.stage is :in_play(_))
  claim fact.finding.topic.contest() != :single(:crowd)
}

// The cue sheet never disagrees with the list. Wherever the score has gone since a line was pinned,
// if the match's search has that fact, the pin has its words and no mark, and its button finds it.
pub proof fn a_pin_reads_as_its_listed_line(
  pins: [Pin],
  at: Size,
  finished: [Game],
  odds: Odds,
  open: Match,
  fact: Fact,
) {
  require open.stage != :before_kick_off and at < pins.size
  require search_match(open.added_to(finished), odds, open.fixture).facts.has(fact)
  require pins[at].id() == pin_for(fact, open).id()

  spec sheet = updated(pins, open, finished, odds)
  claim sheet[at].line == say(fact) and not sheet[at].is_out_of_date
  claim pinned_as(sheet, pin_for(fact, open)) == sheet[at].id()
}

// A streak or an old record is told in the present, unless its seasons are over or it's a streak at
// one of the two grounds that closed.
spec fn is_told_in_the_present(fact: Fact) -> Bool {
  fact.scope.seasons.to == 2026 and match fact.finding.topic {
    :streak(_) => fact.scope.venue is not :at(:quayside | :kiln_street)
    :longest(_) | :biggest(_) => true
    :first(_) | :latest(_) => false
  }
}

// A line from before kick-off or from the ordinary search keeps its words. When its club's match
// ends, it's marked just if it's told in the present and those words can no longer be said.
pub proof fn an_overtaken_line_never_looks_sound(
  fact: Fact,
  open: Match?,
  ended: Match,
  finished: [Game],
  odds: Odds,
) {
  require open?.score() is none and ended.stage is :full_time(_)
  require fact.scope.team == ended.fixture.home or fact.scope.team == ended.fixture.away

  spec pin = updated([pin_for(fact, open)], ended, finished, odds)[0]
  spec can_be_said = any later: Fact {
    later.id() == fact.id()
      and later.is_drawn_from(ended.added_to(finished))
      and later.is_rated_by(odds)
      and say(later) == say(fact)
  }

  claim pin.line == say(fact)
  claim pin.is_out_of_date == (is_told_in_the_present(fact) and not can_be_said)
}
