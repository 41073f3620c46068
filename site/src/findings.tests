import ./marks { Mark }
import ./samples { with_form, with_scores }

fn run(from: Size, to: Size) -> Mark { Mark { from, to, size: Int(to) - from } }

fn winning_streak(form: Str) -> Standing? {
  find(:streak(:won), with_form(form)).map(finding => finding.standing())
}

test "a streak breaks a record only by going past it" {
  expect winning_streak("LWWWLWW") == some(:best_since(run(1, 4)))
  expect winning_streak("LWWWLWWW") == some(:equals_record)
  expect winning_streak("LWWWLWWWW") == some(:record)
  expect winning_streak("LWWWLWWWWD") is none
  expect winning_streak("") is none
}

test "a streak is set against the last that was longer, and any equal since then" {
  expect winning_streak("WWWWLWWWLWLWW") == some(:best_since(run(5, 8)))
  expect winning_streak("WWLWWWLWW") == some(:best_since(run(3, 6)))
  expect winning_streak("WWWLWWLWLWW") == some(:joint_best_since(run(0, 3)))
}

test "a first is the game that ends a run" {
  expect find(:first(:winless), with_form("WLDLW"))?.mark == run(1, 4)
  expect find(:first(:winless), with_form("WLDLWW")) is none
  expect find(:first(:winless), with_form("WLDL")) is none
}

test "of two biggest wins, the later one equals the record" {
  games = with_scores([(4, 0), (1, 0), (5, 1), (2, 0)])
  biggest = find(:biggest(:winning_margin), games) else panic("there's a win")
  expect biggest.mark.from == 2 and biggest.standing() == :equals_record
  expect find(:latest(:goals_scored), games[..3]).map(it => it.standing()) == some(:record)
  expect find(:biggest(:goals_scored), games[..3]) is none
}
