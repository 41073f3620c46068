import ./calendar { next_fixtures }
import ./history { all_games }

const fixture = Fixture { home: :glasshaven, away: :elmsworth }

fn stage_after(calls: [Call]) -> Stage {
  var current = Match { fixture }
  for call in calls { current = current.after(call) }
  current.stage
}

test "a match kicks off at 0–0, keeps its score at full time, and can be resumed" {
  score = Score { home: 2, away: 1 }
  played: List<Call> = [
    :kick_off, :goal(:home), :goal(:away), :goal(:away), :goal(:home), :take_back(:away),
  ]
  expect stage_after([:kick_off]) == :in_play(Score { home: 0, away: 0 })
  expect stage_after(played) == :in_play(score)
  expect stage_after(played + [Call.full_time]) == :full_time(score)
  expect stage_after(played + [Call.full_time, Call.resume]) == :in_play(score)
}

test "the score only changes in play" {
  expect stage_after([:goal(:home), :full_time, :resume]) == :before_kick_off
  expect stage_after([
    :kick_off, :goal(:home), :kick_off, :full_time, :goal(:away), :take_back(:home),
  ]) == :full_time(Score { home: 1 })
}

test "a side has from 0 to 30 goals" {
  expect stage_after([:kick_off, :take_back(:home), :take_back(:away)]) == :in_play(Score {})
  expect stage_after([Call.kick_off] + List.filled(31, Call.goal(:away)))
    == :in_play(Score { away: 30 })
}

test "from kick-off the match is both clubs' latest, with an id of its own and no crowd" {
  finished = all_games()
  expect next_fixtures()[0] == fixture and Match { fixture }.added_to(finished) == finished

  score = Score { home: 2, away: 1 }
  stage = each(Stage.in_play(score), Stage.full_time(score))
  games = Match { fixture, stage }.added_to(finished)
  [home, away] = games[finished.size..] else panic("the match is there from each side")
  expect games[..finished.size] == finished[..] and away == home.reversed()
  expect (home.team, home.opponent, home.ground) == (:glasshaven, :elmsworth, :lantern_field)
  expect home.is_home and (home.scored, home.conceded) == (2, 1) and home.crowd is none
  expect "{home.date}" == "2027-01-16" and (home.season, home.round) == (2026, 15)
  expect home.is_in_play == (stage is :in_play(_))
  expect finished.all(game => game.match_id != home.match_id and not game.is_in_play)
}
