import ./history { all_games }
import ./samples { listed, with_form, with_scores }
import ./sentences { say }

type Goals = u8 where it <= 2

// What's said of the last of ten games, when the first was bigger and those between were dull.
fn said_of_latest(first: (u8, u8), last: (u8, u8)) -> List<Text> {
  var games = with_scores([first] + List.filled(8, (u8(0), u8(0))) + [last])
  games[0].crowd = 15_000
  games[9].crowd = 14_000
  facts = search(games, Odds(games), Selection { team: :corvale }).facts
  facts
    .filter(fact => fact.finding.topic is :latest(_) and fact.hedges() == 0)
    .map(fact => "{say(fact).cut_text(" was their ").1 else ""}")
    .sorted()
}

test "a condition is added where it turns up a streak that's rare enough" {
  var games = with_form("LWWWWWWWWL")
  games[9].opponent = :harrowby
  best = listed(games, Selection { team: :corvale }, :streak)[0]
  expect best.scope.conditions() == [:against(:fennick)] and best.finding.mark.size == 8
}

test "a short run isn't worth saying, and nor is anything about no games" {
  expect listed(with_form("LWW"), Selection {}, none).is_empty()
  expect listed([], Selection {}, none).is_empty()
}

test "the latest match is sized up by every measure" {
  expect said_of_latest((6, 0), (5, 1)) == [
    "best-attended match since 1 January 2000.",
    "biggest margin of victory since 1 January 2000.",
    "highest score since 1 January 2000.",
  ]
  expect said_of_latest((0, 7), (0, 4)) == [
    "best-attended match since 1 January 2000.",
    "biggest margin of defeat since 1 January 2000.",
    "highest-scoring match since 1 January 2000.",
  ]
}

test "no two facts in a search have the same id" {
  all = all_games()
  facts = search(all, Odds(all), Selection {}).facts
  expect facts.size > 200 and Set.of(facts.map(fact => fact.id())).size == facts.size
}

test "one more match never takes a record out of the search, or makes it smaller" (
  scores: List<(Goals, Goals)>,
) {
  games = with_scores(scores.map(score => (u8(score.0), u8(score.1))))
  selection = Selection { team: :corvale, opponent: :fennick, venue: :home }
  var records = List<Fact>()
  for played in 0..=games.size {
    bests = search(games[..played], Odds(games), selection).facts.filter(fact => {
      fact.finding.better is none and fact.finding.topic is not :first(_)
    })

    for record in records {
      expect bests.any(best => {
        best.finding.topic.contest() == record.finding.topic.contest()
          and best.finding.mark.size >= record.finding.mark.size
      })
    }

    records.append(bests.filter(fact => fact.finding.topic is :longest(_) | :biggest(_)))
  }
}
