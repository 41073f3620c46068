// The things that a statistician counts: feats, which a game either has or lacks, and measures,
// which give it a size.
import ./league { Game }

pub type Feat =
  | won
  | drew
  | lost
  | unbeaten
  | winless
  | no_draw
  | scored
  | failed_to_score
  | clean_sheet
  | conceded
  | scored_under_three

pub fn Feat.holds(self, game: Game) -> Bool { @fits(game.scored, game.conceded) }

fn Feat.fits(self, scored: Int, conceded: Int) -> Bool {
  match self {
    :won => scored > conceded
    :drew => scored == conceded
    :lost => scored < conceded
    :unbeaten => scored >= conceded
    :winless => scored <= conceded
    :no_draw => scored != conceded
    :scored => scored > 0
    :failed_to_score => scored == 0
    :clean_sheet => conceded == 0
    :conceded => conceded > 0
    :scored_under_three => scored < 3
  }
}

// However many more goals either side scores, the game keeps the feat, or goes on lacking it.
pub spec fn cannot_be_undone(feat: Feat, game: Game) -> Bool {
  every us: Int {
    every them: Int {
      if us >= game.scored and them >= game.conceded { feat.fits(us, them) == feat.holds(game) }
    }
  }
}

pub fn Feat.is_settled_in(self, game: Game) -> Bool {
  claim result == cannot_be_undone(self, game)

  match self {
    :won | :drew | :lost | :unbeaten | :winless | :no_draw => false
    :scored | :failed_to_score => game.scored > 0
    :clean_sheet | :conceded => game.conceded > 0
    :scored_under_three => game.scored >= 3
  }
}

// Whatever the score, if a club has the feat `said` then it has `feat` too, or else its opponent
// does if they aren't the same side.
pub spec fn is_implied(feat: Feat, said: Feat, is_same_side: Bool) -> Bool {
  every us: u8 {
    every them: u8 {
      if said.fits(us, them) {
        if is_same_side { feat.fits(us, them) } else { feat.fits(them, us) }
      }
    }
  }
}

pub fn Feat.follows_from(self, said: Feat, is_same_side: Bool) -> Bool {
  claim result == is_implied(self, said, is_same_side)

  known: Feat? = if is_same_side { said } else { said.reversed() }
  known is some(feat) and feat.implies(self)
}

table Feat.implies(self, other: Feat) -> Bool {
  :won             | :unbeaten or :no_draw or :scored  => true
  :drew            | :unbeaten or :winless             => true
  :lost            | :winless or :no_draw or :conceded => true
  :failed_to_score | :winless or :scored_under_three   => true
  :clean_sheet     | :unbeaten                         => true
  _                | _                                 => self == other
}

// The same feat as the opponent sees it, if there's a name for that.
table Feat.reversed(self) -> Feat? {
  :won                => :lost
  :drew               => :drew
  :lost               => :won
  :unbeaten           => :winless
  :winless            => :unbeaten
  :no_draw            => :no_draw
  :scored             => :conceded
  :failed_to_score    => :clean_sheet
  :clean_sheet        => :failed_to_score
  :conceded           => :scored
  :scored_under_three => none
}

pub type Measure = winning_margin | losing_margin | goals_scored | total_goals | crowd

// A game whose size is 0 doesn't count at all, so a draw is nobody's "biggest win", and an unknown
// crowd sets no record.
pub fn Measure.size_of(self, game: Game) -> Int {
  claim result >= 0

  match self {
    :winning_margin => max(Int(game.scored) - game.conceded, 0)
    :losing_margin => max(Int(game.conceded) - game.scored, 0)
    :goals_scored => game.scored
    :total_goals => Int(game.scored) + game.conceded
    :crowd => game.crowd else 0
  }
}

// The feats and measures agree with the result that the charts show.
pub proof fn agree_with_the_outcome(game: Game) {
  claim Feat.won.holds(game) == (game.outcome() == :win)
  claim Feat.drew.holds(game) == (game.outcome() == :draw)
  claim Feat.lost.holds(game) == (game.outcome() == :defeat)
  claim Feat.unbeaten.holds(game) == (game.outcome() != :defeat)
  claim Feat.winless.holds(game) == (game.outcome() != :win)
  claim Feat.no_draw.holds(game) == (game.outcome() != :draw)
  claim (Measure.winning_margin.size_of(game) > 0) == (game.outcome() == :win)
  claim (Measure.losing_margin.size_of(game) > 0) == (game.outcome() == :defeat)
}

// What the goal-based feats and measures mean, said from both sides of the match.
pub proof fn agree_with_the_score(game: Game) {
  spec theirs = game.reversed()
  claim Measure.goals_scored.size_of(game) == game.scored
  claim Measure.total_goals.size_of(game) == game.scored + theirs.scored
  claim Measure.winning_margin.size_of(game) - Measure.losing_margin.size_of(game)
    == game.scored - theirs.scored
  claim Measure.crowd.size_of(game) == (game.crowd else 0)

  claim Feat.scored.holds(game) == (game.scored >= 1)
  claim Feat.scored_under_three.holds(game) == (game.scored is 0 | 1 | 2)
  claim Feat.failed_to_score.holds(game) == not Feat.scored.holds(game)
  claim Feat.conceded.holds(game) == Feat.scored.holds(theirs)
  claim Feat.clean_sheet.holds(game) == Feat.failed_to_score.holds(theirs)
}
