// A line about a match in play counts that match, and is still true at full time.
import ../facts { Fact }
import ../findings { is_true_of }
import ../league { Game }
import ../marks { Contest, Mark, is_mark }
import ../match_search { search_match }
import ../matchday { Match }
import ../rarity { Odds }
import ../sentences { sentence }

// From kick-off, no line stops short of the match, has it at another score or stage, or is about a
// crowd.
pub proof fn every_line_counts_the_match(finished: [Game], odds: Odds, open: Match, fact: Fact) {
  require open.stage != :before_kick_off
  require search_match(open.added_to(finished), odds, open.fixture).facts.has(fact)
  claim open.score() is some(score) and fact.last_game().home_first() == (score.home, score.away)
  claim fact.last_game() == fact.latest_game() and fact.is_in_play() == (open.stage is :in_play(_))
  claim fact.finding.topic.contest() != :single(:crowd)
}

// A line with "If it stays" is true if the match ends at that score, and one without is true
// however many more goals are scored. Its count, its last equal and its last better are all the
// same.
pub proof fn a_line_in_play_is_true_at_full_time(fact: Fact, ended: [Game]) {
  require fact.is_in_play() and is_an_ending(ended, fact.games) and ends_as_supposed(fact, ended)
  require sentence(fact) returns _
  claim is_true_of(fact.finding, ended)

  the_same_marks(fact.finding.topic.contest(), fact.games, ended)
}

// So at full time, the fact on that topic has the same comparison, label and doubt, and no "If it
// stays".
pub proof fn full_time_only_takes_away_the_hedge(fact: Fact, later: Fact) {
  require fact.is_in_play() and is_an_ending(later.games, fact.games)
  require ends_as_supposed(fact, later.games) and sentence(fact) returns _
  require later.scope == fact.scope and later.finding.topic == fact.finding.topic
  claim later.finding == fact.finding and not later.is_provisional()
  claim later.opening_run() == fact.opening_run() and later.honor() == fact.honor()

  a_line_in_play_is_true_at_full_time(fact, later.games)
}

// `ended` is `games` at full time, by when the last of them may have had more goals.
spec fn is_an_ending(ended: [Game], games: [Game]) -> Bool {
  last = games.size - 1
  ended.size == games.size
    and last >= 0
    and (every i in 0..last { ended[i] == games[i] })
    and ended[last].scored >= games[last].scored
    and ended[last].conceded >= games[last].conceded
    and ended[last] == (Game {
      ..games[last],
      scored: ended[last].scored,
      conceded: ended[last].conceded,
      is_in_play: false,
    })
}

// If the sentence says "If it stays", the match ends at the score that it names.
spec fn ends_as_supposed(fact: Fact, ended: [Game]) -> Bool {
  end = ended[ended.size - 1]
  every part in sentence(fact) {
    if part is :if_it_stays(home, away) {
      (end.scored, end.conceded) == (if end.is_home { (home, away) } else { (away, home) })
    }
  }
}

// Games that a contest can't tell apart set the same marks in it.
proof fn the_same_marks(contest: Contest, games: [Game], others: [Game]) {
  require games.size == others.size and every i in 0..games.size {
    match contest {
      :run(feat) => feat.holds(games[i]) == feat.holds(others[i])
      :single(measure) => measure.size_of(games[i]) == measure.size_of(others[i])
    }
  }

  claim every mark: Mark {
    is_mark(contest, games, mark) == is_mark(contest, others, mark)
  }
}
