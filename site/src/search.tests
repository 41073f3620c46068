import ./calendar { next_fixtures }
import ./history { all_games }
import ./league { Club }
import ./matchday { Match, Score, Stage }
import ./samples { with_form, with_scores }
import ./sentences { say }

fn listed(games: [Game], selection: Selection, kind: Kind?) -> List<Fact> {
  search(games, Odds(all_games()), selection).shortlist(kind, 30)
}

test "each streak is said once, with the fewest conditions and from one side" {
  streaks = listed(with_form("LWWWWWW"), Selection {}, :streak)
  expect streaks.map(fact => (fact.finding.topic, fact.hedges())) == [
    (:streak(:clean_sheet), 0), (:streak(:won), 0), (:streak(:scored), 0), (:streak(:no_draw), 1),
  ]
}

test "a condition is added where it turns up a streak that's rare enough" {
  var games = with_form("LWWWWWWWWL")
  games[9].opponent = :harrowby
  best = listed(games, Selection { team: :corvale }, :streak)[0]
  expect best.scope.conditions() == [:against(:fennick)] and best.finding.mark.size == 8
}

test "a short run isn't worth saying, and nor is anything about no games" {
  expect listed(with_form("LWW"), Selection {}, none).is_empty()
  expect listed([], Selection {}, none).is_empty()
}

test "saying at least, or joint, counts as hedging" {
  expect listed(with_form("WWWW"), Selection {}, :streak)[0].hedges() == 1
  expect listed(with_form("LWWWWLWWWW"), Selection {}, :streak)[0].hedges() == 1
}

test "the whole league has a full list of each kind" (kind: Kind) {
  facts = listed(all_games(), Selection {}, kind)
  expect facts.size >= 10 and facts.all(fact => kind_of(fact.finding.topic) == kind)
}

test "a run that needs no hedge goes above a somewhat rarer one that does" {
  facts = listed(all_games(), Selection { team: :dunmarrow }, none)
  expect facts[1].hedges() == 0
  expect facts[2..].any(fact => fact.hedges() == 1 and fact.rarity > facts[1].rarity)
}

// What's said of the last of ten games, when the first was bigger and those between were dull.
fn said_of_latest(first: (u8, u8), last: (u8, u8)) -> List<Text> {
  var games = with_scores([first] + List.filled(8, (u8(0), u8(0))) + [last])
  games[0].crowd = 15_000
  games[9].crowd = 14_000
  facts = search(games, Odds(games), Selection { team: :corvale }).facts
  facts
    .filter(fact => fact.finding.topic is :latest(_) and fact.hedges() == 0)
    .map(fact => "{say(fact).cut_text(" was their ").1 else ""}")
    .sorted()
}

test "the latest match is sized up by every measure" {
  expect said_of_latest((6, 0), (5, 1)) == [
    "best-attended match since 1 January 2000.",
    "biggest margin of victory since 1 January 2000.",
    "highest score since 1 January 2000.",
  ]
  expect said_of_latest((0, 7), (0, 4)) == [
    "best-attended match since 1 January 2000.",
    "biggest margin of defeat since 1 January 2000.",
    "highest-scoring match since 1 January 2000.",
  ]
}

test "no two facts in a search have the same id" {
  all = all_games()
  facts = search(all, Odds(all), Selection {}).facts
  expect facts.size > 200 and Set.of(facts.map(fact => fact.id())).size == facts.size
}

test "a shorter list is the top of a longer one, and repeats don't use up its places" {
  all = all_games()
  ranking = search(all, Odds(all), Selection {})
  long = ranking.shortlist(none, 60)
  expect long.size == 60 and long[0] == ranking.facts[0] and long[..] != ranking.facts[..60]
  for limit in [0, 1, 25] {
    expect ranking.shortlist(none, Size(limit))[..] == long[..limit]
  }
}

test "a streak isn't said again from the loser's side" {
  games = with_form("LWWWWWW").flat_map(game => [game, game.reversed()])
  ranking = search(games, Odds(all_games()), Selection {})
  sides: List<Topic> = [:streak(:won), :streak(:lost)]
  for topic in sides {
    expect ranking.facts.any(fact => fact.finding.topic == topic)
  }

  expect ranking.shortlist(:streak, 30).count(fact => sides.has(fact.finding.topic)) == 1
}

test "a run of defeats isn't lost behind the same matches without a win" {
  said = listed(all_games(), Selection { team: :elmsworth, venue: :at(:plough_end) }, :streak)
  expect said.map(say).has(
    "Elmsworth have lost their last 5 matches at Plough End, their joint-longest such run on record."
  )
}

test "scoring and keeping clean sheets are two things to say about the same matches" {
  topics = listed(with_form("LWWWWWW"), Selection {}, :streak).map(fact => fact.finding.topic)
  expect topics.has(:streak(:clean_sheet)) and topics.has(:streak(:scored))
}

test "a record isn't lost behind a line about the same match that's no record" {
  said = listed(all_games(), Selection { team: :lythmoor, venue: :at(:beacon_park) }, :record)
  expect said.map(say).has(
    "Lythmoor’s 3–1 win over Aldermouth on 29 November 2025 was their joint-highest score at Beacon Park on record."
  )
}

type Goals = u8 where it <= 2

test "one more match never takes a record out of the search, or makes it smaller" (
  scores: List<(Goals, Goals)>,
) {
  games = with_scores(scores.map(score => (u8(score.0), u8(score.1))))
  selection = Selection { team: :corvale, opponent: :fennick, venue: :home }
  var records = List<Fact>()
  for played in 0..=games.size {
    bests = search(games[..played], Odds(games), selection).facts.filter(fact => {
      fact.finding.better is none and fact.finding.topic is not :first(_)
    })

    for record in records {
      expect bests.any(best => {
        best.finding.topic.contest() == record.finding.topic.contest()
          and best.finding.mark.size >= record.finding.mark.size
      })
    }

    records.append(bests.filter(fact => fact.finding.topic is :longest(_) | :biggest(_)))
  }
}

test "a match has what each of its eight selections has as its own, less the old records" {
  finished = all_games()
  odds = Odds(finished)
  for fixture in next_fixtures() {
    all = Match { fixture, stage: :full_time(Score { home: 5, away: 1 }) }.added_to(finished)
    expected = scopes_for(fixture).flat_map(scope => {
      selection = Selection { team: scope.team, opponent: scope.opponent, venue: scope.venue }
      search(all, odds, selection).facts.filter(fact => {
        fact.scope == scope and fact.finding.topic is not :longest(_) | :biggest(_)
      })
    })

    found = search_match(all, odds, fixture).facts
    expect found.size >= 5 and found == expected.sorted_by(fact => -fact.priority())
  }
}

test "on a tie the home side's line is listed, and the visitors' is a repeat" {
  games = with_form("LWWWWWW").flat_map(game => [game, game.reversed()])
  (home, away) = each((Club.corvale, Club.fennick), (Club.fennick, Club.corvale))
  streaks = search_match(games, Odds(all_games()), Fixture { home, away }).shortlist(:streak, 30)
  results = streaks.filter(fact => fact.finding.topic is :streak(:won | :lost))
  expect results.map(fact => fact.scope) == [Scope { team: home }]
}

test "a match has lines about crowds only until it kicks off" {
  finished = all_games()
  odds = Odds(finished)
  stage = each(Stage.before_kick_off, Stage.in_play(Score {}), Stage.full_time(Score {}))
  facts = next_fixtures().flat_map(fixture => {
    search_match(Match { fixture, stage }.added_to(finished), odds, fixture).facts
  })

  expect facts.any(fact => fact.finding.topic == :latest(:crowd)) == (stage == :before_kick_off)
}
