import ./samples { with_form, with_scores }

fn spans(contest: Contest, games: [Game]) -> List<(Int, Int, Int)> {
  contest.marks(games).map(mark => (Int(mark.from), Int(mark.to), mark.size))
}

test "runs are found whole, at either end and in the middle" {
  games = with_form("WWLWDWWW")
  expect spans(:run(:won), games) == [(0, 2, 2), (3, 4, 1), (5, 8, 3)]
  expect spans(:run(:unbeaten), games) == [(0, 2, 2), (3, 8, 5)]
  expect spans(:run(:won), with_form("DL")).is_empty()
  expect spans(:run(:won), []).is_empty()
}

test "only a win has a winning margin" {
  games = with_scores([(3, 1), (2, 2), (0, 4), (1, 0)])
  expect spans(:single(:winning_margin), games) == [(0, 1, 2), (3, 4, 1)]
  expect spans(:single(:losing_margin), games) == [(2, 3, 4)]
  expect spans(:single(:total_goals), games) == [(0, 1, 4), (1, 2, 4), (2, 3, 4), (3, 4, 1)]
}
