// No record, label or exact length is given that the games don't bear out. These claims are stated
// over the games themselves, so they'd catch a mistake in how marks are defined.
import ../facts { Fact }
import ../feats { Feat, Measure }
import ../findings { Finding, is_true_of }
import ../league { Game }
import ../marks { Mark, is_run, is_single }
import ../scope { has_no_earlier_match }
import ../sentences { sentence }

spec fn all_have(feat: Feat, games: [Game], from: Int, to: Int) -> Bool {
  0 <= from < to <= games.size and every i in from..to { feat.holds(games[i]) }
}

// A run is never called an outright record if any other stretch of games was as long.
pub proof fn a_record_run_stands_alone(
  finding: Finding,
  feat: Feat,
  games: [Game],
  from: Size,
  to: Size,
) {
  require is_true_of(finding, games) and finding.topic.contest() == :run(feat)
  require finding.standing() == :record
  require all_have(feat, games, from, to) and to - from >= finding.mark.size
  claim from == finding.mark.from and to == finding.mark.to
  decreases games.size - (to - from)

  // For induction, the stretch grows a game at a time until it's a whole run.
  if from > 0 and feat.holds(games[from - 1]) {
    a_record_run_stands_alone(finding, feat, games, from - 1, to)
  } else if to < games.size and feat.holds(games[to]) {
    a_record_run_stands_alone(finding, feat, games, from, to + 1)
  } else {
    prove is_run(feat, games, Mark { from, to, size: to - from })
  }
}

// Nor is it if another run, of three or more, may reach back before the data.
pub proof fn an_outright_record_has_no_unseen_rival(fact: Fact, feat: Feat) {
  require fact.finding.topic.contest() == :run(feat) and fact.finding.mark.from > 0
  require all_have(feat, fact.games, 0, 3) and not has_no_earlier_match(fact.scope)
  claim fact.honor() != :outright_record
}

// A game is never called an outright record if any other game was as big.
pub proof fn a_record_game_stands_alone(
  finding: Finding,
  measure: Measure,
  games: [Game],
  at: Size,
) {
  require is_true_of(finding, games) and finding.topic.contest() == :single(measure)
  require finding.standing() == :record and at < games.size and at != finding.mark.from
  claim measure.size_of(games[at]) < measure.size_of(games[finding.mark.from])

  size = measure.size_of(games[at])
  prove size == 0 or is_single(measure, games, Mark { from: at, to: at + 1, size })
}

// A run is never labeled as a best, even a joint one, if any stretch of games was longer.
pub proof fn a_labeled_run_was_never_bettered(fact: Fact, feat: Feat, from: Size, to: Size) {
  require fact.honor() is not none and fact.finding.topic.contest() == :run(feat)
  require all_have(feat, fact.games, from, to)
  claim to - from <= fact.counted().size
  decreases fact.games.size - (to - from)

  if from > 0 and feat.holds(fact.games[from - 1]) {
    a_labeled_run_was_never_bettered(fact, feat, from - 1, to)
  } else if to < fact.games.size and feat.holds(fact.games[to]) {
    a_labeled_run_was_never_bettered(fact, feat, from, to + 1)
  } else {
    prove is_run(feat, fact.games, Mark { from, to, size: to - from })
  }
}

// Nor is a game, if any other was bigger.
pub proof fn a_labeled_game_was_never_bettered(fact: Fact, measure: Measure, at: Size) {
  require fact.honor() is not none and fact.finding.topic.contest() == :single(measure)
  require at < fact.games.size
  claim measure.size_of(fact.games[at]) <= measure.size_of(fact.last_game())

  size = measure.size_of(fact.games[at])
  prove size == 0 or is_single(measure, fact.games, Mark { from: at, to: at + 1, size })
}

// A run's length is only given as exact if a game before it is known to have lacked the feat, or
// there can't have been one.
pub proof fn an_exact_run_has_a_known_start(fact: Fact, feat: Feat) {
  require fact.finding.topic.contest() == :run(feat) and not sentence(fact).has(:at_least)

  spec from = fact.finding.mark.from
  claim if from == 0 {
    has_no_earlier_match(fact.scope)
  } else {
    not feat.holds(fact.games[from - 1])
  }
}
