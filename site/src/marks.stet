// A mark is something that can be a record: a whole run of games, or one game's size.
import ./feats { Feat, Measure }
import ./league { Game }

// It's made by `games[from..to]`, in a list of games that's oldest first.
pub data Mark { from: Size, to: Size, size: Int }

// What marks are set in.
pub type Contest = run(Feat) | single(Measure)

// Every game of a run has the feat, and the games on either side of it don't.
pub spec fn is_run(feat: Feat, games: [Game], mark: Mark) -> Bool {
  mark.from < mark.to <= games.size
    and mark.size == mark.to - mark.from
    and (every i in mark.from..mark.to { feat.holds(games[i]) })
    and (mark.from == 0 or not feat.holds(games[mark.from - 1]))
    and (mark.to == games.size or not feat.holds(games[mark.to]))
}

pub spec fn is_single(measure: Measure, games: [Game], mark: Mark) -> Bool {
  mark.from < games.size
    and mark.to == mark.from + 1
    and mark.size == measure.size_of(games[mark.from])
    and mark.size > 0
}

pub spec fn is_mark(contest: Contest, games: [Game], mark: Mark) -> Bool {
  match contest {
    :run(feat) => is_run(feat, games, mark)
    :single(measure) => is_single(measure, games, mark)
  }
}

spec fn are_in_order(marks: [Mark]) -> Bool {
  every later in 0..marks.size {
    every i in 0..later { marks[i].to <= marks[later].from }
  }
}

// `marks` has every mark that the games set and nothing else, oldest first.
pub spec fn are_all_marks(contest: Contest, games: [Game], marks: [Mark]) -> Bool {
  (every mark in marks { is_mark(contest, games, mark) })
    and (every mark: Mark {
      if is_mark(contest, games, mark) { marks.has(mark) }
    })
    and (every later in 0..marks.size {
      every i in 0..later { marks[i].to <= marks[later].from }
    })
}

pub fn Contest.marks(self, games: [Game]) -> List<Mark> {
  claim are_all_marks(self, games, result)

  match self {
    :run(feat) => runs(feat, games)
    :single(measure) => singles(measure, games)
  }
}

fn runs(feat: Feat, games: [Game]) -> List<Mark> {
  claim are_all_marks(:run(feat), games, result)

  var found = List<Mark>(), from: Size = 0
  for at, game in games {
    // The run in progress is `games[from..at]`, and `found` has all that ended before it.
    invariant from <= at and every i in from..at { feat.holds(games[i]) }
    invariant from == 0 or not feat.holds(games[from - 1])

    // What has been found so far is real, complete and in order.
    invariant every mark in found { is_run(feat, games, mark) and mark.to < from }
    invariant every mark: Mark {
      if is_run(feat, games, mark) and mark.from < from { found.has(mark) }
    }

    invariant are_in_order(found)

    if not feat.holds(game) {
      if from < at { found.push(Mark { from, to: at, size: at - from }) }
      from = at + 1
    }
  }

  if from < games.size {
    found.push(Mark { from, to: games.size, size: games.size - from })
  }

  found
}

fn singles(measure: Measure, games: [Game]) -> List<Mark> {
  claim are_all_marks(:single(measure), games, result)

  var found = List<Mark>()
  for at, game in games {
    size = measure.size_of(game)
    if size > 0 { found.push(Mark { from: at, to: at + 1, size }) }
  }

  found
}
