import ./history { all_games }
import ./rarity { Odds }
import ./samples { listed, with_form }
import ./scope { Selection }
import ./search { search }
import ./sentences { say }

test "each streak is said once, with the fewest conditions and from one side" {
  streaks = listed(with_form("LWWWWWW"), Selection {}, :streak)
  expect streaks.map(fact => (fact.finding.topic, fact.hedges())) == [
    (:streak(:clean_sheet), 0), (:streak(:won), 0), (:streak(:scored), 0), (:streak(:no_draw), 1),
  ]
}

test "a streak isn't said again from the loser's side" {
  games = with_form("LWWWWWW").flat_map(game => [game, game.reversed()])
  ranking = search(games, Odds(all_games()), Selection {})
  sides: List<Topic> = [:streak(:won), :streak(:lost)]
  for topic in sides {
    expect ranking.facts.any(fact => fact.finding.topic == topic)
  }

  expect ranking.shortlist(:streak, 30).count(fact => sides.has(fact.finding.topic)) == 1
}

test "a run of defeats isn't lost behind the same matches without a win" {
  said = listed(all_games(), Selection { team: :elmsworth, venue: :at(:plough_end) }, :streak)
  expect said.map(say).has(
    "Elmsworth have lost their last 5 matches at Plough End, their joint-longest such run on record."
  )
}

test "scoring and keeping clean sheets are two things to say about the same matches" {
  topics = listed(with_form("LWWWWWW"), Selection {}, :streak).map(fact => fact.finding.topic)
  expect topics.has(:streak(:clean_sheet)) and topics.has(:streak(:scored))
}

test "a record isn't lost behind a line about the same match that's no record" {
  said = listed(all_games(), Selection { team: :lythmoor, venue: :at(:beacon_park) }, :record)
  expect said.map(say).has(
    "Lythmoor’s 3–1 win over Aldermouth on 29 November 2025 was their joint-highest score at Beacon Park on record."
  )
}
