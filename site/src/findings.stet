// Picks out the mark that a topic is about, and sets it against those that came before.
import ./feats { Feat, Measure }
import ./league { Game }
import ./marks { Contest, Mark, are_all_marks, is_mark, is_run }

pub type Topic =
  | streak(Feat)      // A run that's still going.
  | first(Feat)       // A run that the latest game has just ended.
  | longest(Feat)     // The longest run, if it's over.
  | latest(Measure)   // How big the latest game was.
  | biggest(Measure)  // The biggest game, if it isn't the latest.

pub fn Topic.contest(self) -> Contest {
  match self {
    :streak(feat) | :first(feat) | :longest(feat) => :run(feat)
    :latest(measure) | :biggest(measure) => :single(measure)
  }
}

// `better` is the last mark that was bigger, and `equal` the last of the same size since then.
pub data Finding { topic: Topic, mark: Mark, better: Mark?, equal: Mark? }

pub type Standing = record | equals_record | best_since(Mark) | joint_best_since(Mark)

pub fn Finding.standing(self) -> Standing {
  claim (result is :record | :equals_record) == (@better is none)
  claim (result is :equals_record | :joint_best_since(_)) == (@equal is not none)

  match (@better, @equal) {
    (none, none) => :record
    (none, some(_)) => :equals_record
    (some(better), none) => :best_since(better)
    (some(better), some(_)) => :joint_best_since(better)
  }
}

pub spec fn is_true_of(finding: Finding, games: [Game]) -> Bool {
  is_mark(finding.topic.contest(), games, finding.mark)
    and is_where_it_says(finding, games)
    and has_real_precedents(finding, games)
    and overlooks_nothing(finding, games)
}

spec fn is_where_it_says(finding: Finding, games: [Game]) -> Bool {
  match finding.topic {
    :streak(_) | :latest(_) => finding.mark.to == games.size
    :first(_) => finding.mark.to == games.size - 1
    :longest(_) | :biggest(_) => finding.mark.to < games.size and finding.better is none
  }
}

spec fn has_real_precedents(finding: Finding, games: [Game]) -> Bool {
  (contest, mark) = (finding.topic.contest(), finding.mark)
  (if finding.better is some(better) {
    is_mark(contest, games, better) and better.to <= mark.from and better.size > mark.size
  })
    and (if finding.equal is some(equal) {
      is_mark(contest, games, equal)
        and equal.to <= mark.from
        and equal.size == mark.size
        and is_after(equal, finding.better)
    })
}

// Since the better mark, every other is smaller, or is an equal that the finding owns up to.
spec fn overlooks_nothing(finding: Finding, games: [Game]) -> Bool {
  every other: Mark {
    if is_mark(finding.topic.contest(), games, other)
        and other != finding.mark
        and is_after(other, finding.better) {
      other.size < finding.mark.size
        or (other.size == finding.mark.size and not is_after(other, finding.equal))
    }
  }
}

spec fn is_after(mark: Mark, earlier: Mark?) -> Bool {
  if earlier is some(known) { known.from < mark.from }
}

pub fn find(topic: Topic, games: [Game]) -> Finding? {
  claim if result is some(finding) { finding.topic == topic and is_true_of(finding, games) }

  // Whatever is true of the topic is what's found, so nothing is missed and there's no choice in
  // it.
  claim every finding: Finding {
    if finding.topic == topic and is_true_of(finding, games) { result == finding }
  }

  // A streak that's running is never missed, and nor is a wait that has just ended.
  claim if topic is :streak(feat) and games.size >= 1 and feat.holds(games[games.size - 1]) {
    result is not none
  }

  claim if topic is :first(feat) and games.size >= 2 and feat.holds(games[games.size - 2]) {
    (result is none) == feat.holds(games[games.size - 1])
  }

  marks = topic.contest().marks(games)
  at = try subject(topic, marks, games.size)
  compare(topic, marks, at)
}

// The position of the mark that the topic is about. No later mark is as big.
fn subject(topic: Topic, marks: [Mark], game_count: Size) -> Size? {
  if marks.is_empty() { return none }
  last = marks.size - 1
  match topic {
    :streak(_) | :latest(_) => if marks[last].to == game_count { last } else { none }
    :first(_) => if marks[last].to == game_count - 1 { last } else { none }
    :longest(_) | :biggest(_) => {
      best = last_biggest(marks)
      if marks[best].to < game_count { best } else { none }
    }
  }
}

fn last_biggest(marks: [Mark]) -> Size {
  require not marks.is_empty()
  claim result < marks.size and every mark in marks { mark.size <= marks[result].size }
  claim every i in result + 1..marks.size { marks[i].size < marks[result].size }

  var best: Size = 0
  for at, mark in marks {
    if mark.size >= marks[best].size { best = at }
  }

  best
}

// Looks back from `marks[at]` as far as the first mark that's bigger.
fn compare(topic: Topic, marks: [Mark], at: Size) -> Finding {
  mark = marks[at]
  better = marks[..at].last_where(other => other.size > mark.size)
  equal = marks[..at].last_where(other => other.size >= mark.size)
  Finding { topic, mark, better, equal: if equal == better { none } else { equal } }
}
