// Keeps the selection and the match in the page's address, so that Back undoes a click and a link
// can be shared.
import ./calendar { next_fixtures }
import ./league { Club, Ground, Season, current_season, first_season }
import ./matchday { Goals, Match, Score, Stage }
import ./scope { Seasons, Selection, Venue, head_to_head }

pub fn address_of(selection: Selection) -> Href {
  (team, opponent) = (selection.team?.name else "", selection.opponent?.name else "")
  (venue, seasons) = (venue_name(selection.venue), selection.seasons)
  "?team={team}&opponent={opponent}&venue={venue}&from={seasons.from}&to={seasons.to}"
}

// The address keeps a match even while it isn't open, behind the ordinary search.
pub fn address_with(selection: Selection, current: Match, is_open: Bool) -> Href {
  (home, stage) = (current.fixture.home.name, current.stage.name)
  score = current.score().map(goals => "{goals.home}-{goals.away}") else ""
  "{address_of(selection)}&match={home}&stage={stage}&score={score}&open={is_open}"
}

// `query` looks up a part of the address. Anything that makes no sense is left unselected.
pub fn selection_from(query: fn(Str) -> Text?) -> Selection {
  // No address can set a club against itself, which the club charts rely on.
  claim result.team is none or result.team != result.opponent

  team = Club.from_name(query("team") else "")
  opponent = Club.from_name(query("opponent") else "")
  from = read_season(query("from") else "") else first_season
  to = read_season(query("to") else "") else current_season
  Selection {
    team,
    opponent: if opponent == team { none } else { opponent },
    venue: read_venue(query("venue") else ""),
    seasons: Seasons.between(from, to),
  }
}

// A match goes by its home side. With a score or a stage that makes no sense, it hasn't kicked off.
pub fn match_from(query: fn(Str) -> Text?) -> Match? {
  home = try Club.from_name(try query("match"))
  fixture = try next_fixtures().first_where(next => next.home == home)
  stage: Stage = match (query("stage") else "", read_score(query("score") else "")) {
    ("in_play", some(score)) => :in_play(score)
    ("full_time", some(score)) => :full_time(score)
    else => :before_kick_off
  }

  Match { fixture, stage }
}

// A match is only open while the charts select its home side against its visitors.
pub fn open_match_from(query: fn(Str) -> Text?) -> Match? {
  current = try match_from(query)
  is_open = query("open") == "true" and selection_from(query) == head_to_head(current.fixture)
  if is_open { current } else { none }
}

fn read_score(text: Str) -> Score? {
  (home, away) = text.cut('-')
  Score { home: try read_goals(home), away: try read_goals(try away) }
}

fn read_goals(text: Str) -> Goals? { Goals.of(try text.parse_digits(10)) }

fn read_season(text: Str) -> Season? { Season.of(try text.to_int()) }

fn venue_name(venue: Venue) -> Str {
  match venue {
    :anywhere => ""
    :home => "home"
    :away => "away"
    :at(ground) => ground.name
  }
}

fn read_venue(name: Str) -> Venue {
  if name == "home" { return :home }
  if name == "away" { return :away }
  :at(Ground.from_name(name) else return :anywhere)
}
