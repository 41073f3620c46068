// When one fact only repeats another, so that the list needn't have both.
import ./facts { Fact, Kind, kind_of }
import ./feats { is_implied }
import ./findings { Topic }

// "Unbeaten in 5" repeats "won 5", as does the loser's "lost 5", and "won 3 at home" repeats it if
// those are among the 5. But "won 5" says more than "unbeaten in 5", so it's no repeat of that.
// Nor is a fact a repeat of one with less distinction, or a record that's only equaled would hide
// one that's broken.
pub fn repeats(fact: Fact, better: Fact) -> Bool {
  claim result == is_repeat(fact, better)

  (topic, games, others) = (fact.finding.topic, fact.counted(), better.counted())
  is_same_story = fact.scope.team == better.scope.team and topic == better.finding.topic
  is_reworded = games.size == others.size
    and gist(topic) == gist(better.finding.topic)
    and is_told_by(fact, better)
  (is_same_story or is_reworded)
    and Int(distinction(fact)) <= Int(distinction(better))
    and games.all(game => others.any(other => other.match_id == game.match_id))
}

// These are in order, from the least to the most.
type Distinction = unlabeled | joint_best | sole_best

fn distinction(fact: Fact) -> Distinction {
  if fact.honor() is none {
    :unlabeled
  } else if fact.is_shared() {
    :joint_best
  } else {
    :sole_best
  }
}

// Whether the better fact's sentence tells what happened in these same matches. One that's about a
// single match always does, since it gives the score.
fn is_told_by(fact: Fact, better: Fact) -> Bool {
  :run(feat) = fact.finding.topic.contest() else return true
  :run(said) = better.finding.topic.contest() else return false
  feat.follows_from(said, fact.scope.team == better.scope.team)
}

type Theme = results | goals | crowds

// Six wins and six clean sheets are two things to say, even when they're the same six games.
fn gist(topic: Topic) -> (Kind, Theme) {
  theme: Theme = match topic.contest() {
    :run(:won | :drew | :lost | :unbeaten | :winless | :no_draw) => :results
    :single(:crowd) => :crowds
    else => :goals
  }

  (kind_of(topic), theme)
}

// A repeat counts no match that the other fact doesn't, is only a record if the other is, and is no
// sole best if the other is a joint one. It's the same thing said of the same team, or else the
// same kind of thing said of just as many matches, and then a run has to follow from the other.
pub spec fn is_repeat(fact: Fact, better: Fact) -> Bool {
  (topic, other) = (fact.finding.topic, better.finding.topic)
  (every game in fact.counted() {
    any theirs in better.counted() { theirs.match_id == game.match_id }
  })
    and (fact.honor() is none or better.honor() is not none)
    and not (fact.honor() is some(:outright_record | :longest_known | :best_in_span)
      and better.honor() is some(:equals_record | :joint_best_in_span))
    and ((fact.scope.team == better.scope.team and topic == other)
      or (fact.counted().size == better.counted().size
        and kind_of(topic) == kind_of(other)
        and is_about_results(topic) == is_about_results(other)
        and (topic.contest() == :single(:crowd)) == (other.contest() == :single(:crowd))
        and if topic.contest() is :run(feat) {
          other.contest() is :run(said)
            and is_implied(feat, said, fact.scope.team == better.scope.team)
        }))
}

spec fn is_about_results(topic: Topic) -> Bool {
  topic.contest() is :run(:won | :drew | :lost | :unbeaten | :winless | :no_draw)
}
