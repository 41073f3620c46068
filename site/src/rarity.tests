import ./facts { Fact }
import ./findings { Topic }
import ./samples { corvale, fact_about, with_form, with_scores }
import ./scope { Venue }

// With the extra game on each side, the home side wins 4 in 8 of these, and the away side 1 in 8.
fn odds() -> Odds {
  Odds(with_form("WWWDDD").flat_map(game => [game, game.reversed()]))
}

fn rated(topic: Topic, games: [Game], venue: Venue = :home) -> Fact {
  fact_about(topic, games, scope: Scope { ..corvale, venue }, odds: odds())
}

fn played_away(form: Str) -> List<Game> {
  with_form(form).map(game => Game { ..game, is_home: false, ground: :heron_way })
}

test "each game of a streak adds the surprise of its feat, where it was played" {
  expect rated(:streak(:won), with_form("LWWW")).rarity == 30
  expect rated(:streak(:won), with_form("LWWWW")).rarity == 40
  expect rated(:streak(:won), with_form("LWWW"), venue: :at(:rook_lane)).rarity == 30
  expect rated(:streak(:won), played_away("LWWW"), venue: :away).rarity == 90
  expect rated(:streak(:won), played_away("LWWW"), venue: :at(:heron_way)).rarity == 90

  // Anywhere, the chance is 5 in 16, which is 1.678 bits.
  expect rated(:streak(:won), with_form("LWWW"), venue: :anywhere).rarity == 50
}

test "a first is as rare as its wait and its ending together" {
  // Each game without an away win is 0.193 bits, and the win is 3.
  expect rated(:first(:winless), played_away("WLDLDW"), venue: :away).rarity == 38
}

test "the latest game is as rare as the wait since one that was as big" {
  dull = List.filled(7, (u8(1), u8(0)))
  expect rated(:latest(:goals_scored), with_scores(dull + [(4, 0)])).rarity == 30
  expect rated(:latest(:goals_scored), with_scores([(5, 0)] + dull + [(4, 0)])).rarity == 30
  expect rated(:latest(:goals_scored), with_scores([(5, 0)] + dull + [(4, 0), (4, 0)])).rarity == 0
}

test "an old record is mildly rare, and more so if it's a long run among few games" {
  expect rated(:biggest(:goals_scored), with_scores([(9, 0), (1, 0)])).rarity == 20
  expect rated(:longest(:won), with_form("WWWLLLLL")).rarity == 20
  expect rated(:longest(:won), with_form("WWWWWWWL")).rarity == 30
}

test "the meter gains a star for every three bits, up to five" {
  stars = [2, 3, 5, 6, 9, 11, 12, 20].map(wins => {
    rated(:streak(:won), with_form("W".repeat(wins))).stars()
  })

  expect stars == [1, 2, 2, 3, 4, 4, 5, 5]
}
