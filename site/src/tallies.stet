// The figures in the linked charts. Each chart applies every part of the selection but its own, so
// a bar shows what clicking it would select.
import ./league { Club, Game }
import ./scope { Selection }

pub data Tally { wins: Size = 0, draws: Size = 0, defeats: Size = 0 }

pub fn Tally.played(self) -> Int { Int(@wins) + @draws + @defeats }

pub fn Tally.words(self) -> Text { "won {@wins}, drew {@draws}, lost {@defeats}" }

// Where a selection takes both sides of a match, it's counted once, as the home side saw it.
fn is_two_sided(selection: Selection) -> Bool {
  selection.team is none and selection.opponent is none and selection.venue is :anywhere | :at(_)
}

fn is_counted(game: Game, selection: Selection) -> Bool {
  selection.admits(game) and (game.is_home or not is_two_sided(selection))
}

pub proof fn a_match_is_counted_once(game: Game, selection: Selection) {
  require game.team != game.opponent
  claim Int(is_counted(game, selection)) + Int(is_counted(game.reversed(), selection))
    == Int(selection.admits(game) or selection.admits(game.reversed()))
}

// It's only where both sides are selected that one is dropped, and that's the away side.
pub proof fn only_the_away_side_is_dropped(game: Game, selection: Selection) {
  require game.team != game.opponent
  claim is_counted(game, selection)
    == (selection.admits(game) and (game.is_home or not selection.admits(game.reversed())))
}

pub fn tally(all: [Game], selection: Selection) -> Tally {
  claim result.wins
    == all.count(game => is_counted(game, selection) and game.scored > game.conceded)
  claim result.draws
    == all.count(game => is_counted(game, selection) and game.scored == game.conceded)
  claim result.defeats
    == all.count(game => is_counted(game, selection) and game.scored < game.conceded)

  games = all.filter(game => is_counted(game, selection))
  Tally {
    wins: games.count(game => game.outcome() == :win),
    draws: games.count(game => game.outcome() == :draw),
    defeats: games.count(game => game.outcome() == :defeat),
  }
}

// Which of a match's two clubs a chart picks.
pub type Side = team | opponent

pub fn club_on(selection: Selection, side: Side) -> Club? {
  if side == :team { selection.team } else { selection.opponent }
}

// Picking the club that's already on the other side makes the two change places.
pub fn with_club(selection: Selection, side: Side, club: Club?) -> Selection {
  require selection.team is none or selection.team != selection.opponent
  claim club_on(result, side) == club
  claim result.team is none or result.team != result.opponent

  // The other charts' picks stay, unless the two clubs change places.
  claim result.venue == selection.venue and result.seasons == selection.seasons
  spec other = if side == :team { Side.opponent } else { Side.team }
  spec is_swap = club is not none and club == club_on(selection, other)
  claim club_on(result, other) == club_on(selection, if is_swap { side } else { other })

  (team, opponent) = (selection.team, selection.opponent)
  across = if side == :team { opponent } else { team }
  if club is not none and club == across {
    return Selection { ..selection, team: opponent, opponent: team }
  }

  if side == :team {
    Selection { ..selection, team: club }
  } else {
    Selection { ..selection, opponent: club }
  }
}

// A club that's on the other side has no bar, since it doesn't play itself.
pub fn club_tally(all: [Game], selection: Selection, side: Side, club: Club) -> Tally {
  // Any other bar shows what a click on it would select.
  claim if selection.team != club
      and selection.opponent != club
      and (selection.team is none or selection.team != selection.opponent) {
    result == tally(all, with_club(selection, side, club))
  }

  match side {
    :team => tally(all, Selection { ..selection, team: club })
    :opponent => tally(all, Selection { ..selection, opponent: club })
  }
}
