// Which games are being talked about: the user's selection, and the scope of a single fact.
import ./league { Club, Fixture, Game, Ground, Season, current_season, first_season }

pub type Venue = anywhere | home | away | at(Ground)

pub data Seasons { from: Season = first_season, to: Season = current_season } where from <= to

pub fn Seasons.between(one: Season, other: Season) -> Seasons {
  Seasons { from: min(one, other), to: max(one, other) }
}

// Whether these are all the seasons on record, as of the last of them. One by itself never is.
pub fn Seasons.are_the_record(self) -> Bool { @from == first_season and @to > @from }

pub data Selection {
  team: Club? = none,
  opponent: Club? = none,
  venue: Venue = :anywhere,
  seasons: Seasons = Seasons {},
}

pub fn Selection.admits(self, game: Game) -> Bool {
  (@team is none or @team == game.team)
    and (@opponent is none or @opponent == game.opponent)
    and @venue.admits(game)
    and @seasons.from <= game.season <= @seasons.to
}

fn Venue.admits(self, game: Game) -> Bool {
  match self {
    :anywhere => true
    :home => game.is_home
    :away => not game.is_home
    :at(ground) => game.ground == ground
  }
}

// A fact is about one team, under some conditions.
pub data Scope {
  team: Club,
  opponent: Club? = none,
  venue: Venue = :anywhere,
  seasons: Seasons = Seasons {},
}

pub type Condition = against(Club) | at_home | away | at(Ground) | during(Seasons)

// This is what the words of a condition mean to a listener.
pub spec fn meets(game: Game, condition: Condition) -> Bool {
  match condition {
    :against(club) => game.opponent == club
    :at_home => game.is_home
    :away => not game.is_home
    :at(ground) => game.ground == ground
    :during(seasons) => seasons.from <= game.season <= seasons.to
  }
}

pub fn Scope.admits(self, game: Game) -> Bool {
  game.team == @team
    and (@opponent is none or @opponent == game.opponent)
    and @venue.admits(game)
    and @seasons.from <= game.season <= @seasons.to
}

pub fn Scope.conditions(self) -> List<Condition> {
  // The conditions are the whole story: nothing else decides whether a team's game counts.
  claim every game: Game {
    @admits(game) == (game.team == @team and every condition in result { meets(game, condition) })
  }

  // None is given twice, or for a part of the scope that's left open.
  claim result.size
    == Int(@opponent is not none)
      + Int(@venue != :anywhere)
      + Int(@seasons.from > first_season or @seasons.to < current_season)

  var conditions = List<Condition>()
  if @seasons != (Seasons {}) { conditions.push(:during(@seasons)) }
  match @venue {
    :anywhere => {}
    :home => conditions.push(:at_home)
    :away => conditions.push(:away)
    :at(ground) => conditions.push(:at(ground))
  }

  if @opponent is some(club) { conditions.push(:against(club)) }
  conditions
}

pub fn Scope.games(self, all: [Game]) -> List<Game> { all.filter(game => @admits(game)) }

// No match can have come before a scope's first if it's at a ground that wasn't yet in use, either
// when the data begins or in any season before the scope's.
pub spec fn has_no_earlier_match(scope: Scope) -> Bool {
  scope.venue is :at(ground) and every season: Season {
    if season == first_season or season < scope.seasons.from {
      ground.club.ground_in(season) != ground
    }
  }
}

pub fn Scope.starts_at_a_new_ground(self) -> Bool {
  claim result == has_no_earlier_match(self)

  @venue is :at(ground) and ground.opened > first_season and @seasons.from <= ground.opened
}

pub spec fn is_within(scope: Scope, selection: Selection) -> Bool {
  (selection.team is none or selection.team == scope.team)
    and (selection.opponent is none or selection.opponent == scope.opponent)
    and (selection.venue == :anywhere or selection.venue == scope.venue)
    and selection.seasons == scope.seasons
}

pub proof fn a_scope_stays_in_its_selection(scope: Scope, selection: Selection, game: Game) {
  require is_within(scope, selection) and scope.admits(game)
  claim selection.admits(game)
}

// The selection as it applies to one team, with no condition added.
pub fn Selection.for_team(self, team: Club) -> Scope {
  Scope { team, opponent: @opponent, venue: @venue, seasons: @seasons }
}

// The charts and the sentences agree about which games a selection means.
pub proof fn a_selection_is_its_conditions(selection: Selection, game: Game) {
  claim selection.admits(game)
    == ((selection.team is none or selection.team == game.team)
      and every condition in selection.for_team(game.team).conditions() { meets(game, condition) })
}

// The search may add an opponent, or home or away, but never a ground.
pub spec fn is_tried(scope: Scope, selection: Selection) -> Bool {
  is_within(scope, selection)
    and scope.opponent != scope.team
    and (scope.venue == selection.venue or scope.venue is :home | :away)
}

// Each team in the selection, under each choice of the conditions that the selection leaves open.
pub fn Selection.scopes(self) -> List<Scope> {
  claim every scope: Scope { result.has(scope) == is_tried(scope, self) }

  Club.all.flat_map(team => @scopes_of(team))
}

fn Selection.scopes_of(self, team: Club) -> List<Scope> {
  claim every scope: Scope {
    result.has(scope) == (scope.team == team and is_tried(scope, self))
  }

  opponents = [none] + Club.all.map(club => some(club))
  opponents.flat_map(opponent => @scopes_between(team, opponent))
}

fn Selection.scopes_between(self, team: Club, opponent: Club?) -> List<Scope> {
  claim every scope: Scope {
    result.has(scope)
      == (scope.team == team and scope.opponent == opponent and is_tried(scope, self))
  }

  is_selected = (@team is none or @team == team) and (@opponent is none or @opponent == opponent)
  if not is_selected or opponent == team { return [] }
  @venues().map(venue => Scope { team, opponent, venue, seasons: @seasons })
}

fn Selection.venues(self) -> List<Venue> {
  if @venue == :anywhere { [:anywhere, :home, :away] } else { [@venue] }
}

// What the charts select while a fixture's match is open.
pub fn head_to_head(fixture: Fixture) -> Selection {
  Selection { team: fixture.home, opponent: fixture.away }
}

// It's over all the seasons, and has no condition that the fixture's match doesn't meet.
pub spec fn is_tried_for(scope: Scope, fixture: Fixture) -> Bool {
  scope.seasons == (Seasons {})
    and ((scope.team == fixture.home
        and (scope.opponent is none or scope.opponent == fixture.away)
        and scope.venue is :anywhere | :home)
      or (scope.team == fixture.away
        and (scope.opponent is none or scope.opponent == fixture.home)
        and scope.venue is :anywhere | :away))
}

pub fn scopes_for(fixture: Fixture) -> List<Scope> {
  claim every scope: Scope { result.has(scope) == is_tried_for(scope, fixture) }

  four_ways(fixture.home, :home, fixture.away) + four_ways(fixture.away, :away, fixture.home)
}

fn four_ways(team: Club, venue: Venue, opponent: Club) -> List<Scope> {
  [Scope { team }, Scope { team, venue }, Scope { team, opponent }, Scope { team, opponent, venue }]
}
