import ./calendar { next_fixtures }
import ./history { all_games }
import ./league { Club }
import ./matchday { Match, Score, Stage }
import ./samples { with_form }
import ./scope { Scope, Selection }
import ./search { search }

test "a match has what each of its eight selections has as its own, less the old records" {
  finished = all_games()
  odds = Odds(finished)
  for fixture in next_fixtures() {
    all = Match { fixture, stage: :full_time(Score { home: 5, away: 1 }) }.added_to(finished)
    expected = scopes_for(fixture).flat_map(scope => {
      selection = Selection { team: scope.team, opponent: scope.opponent, venue: scope.venue }
      search(all, odds, selection).facts.filter(fact => {
        fact.scope == scope and fact.finding.topic is not :longest(_) | :biggest(_)
      })
    })

    found = search_match(all, odds, fixture).facts
    expect found.size >= 5 and found == expected.sorted_by(fact => -fact.priority())
  }
}

test "on a tie the home side's line is listed, and the visitors' is a repeat" {
  games = with_form("LWWWWWW").flat_map(game => [game, game.reversed()])
  (home, away) = each((Club.corvale, Club.fennick), (Club.fennick, Club.corvale))
  streaks = search_match(games, Odds(all_games()), Fixture { home, away }).shortlist(:streak, 30)
  results = streaks.filter(fact => fact.finding.topic is :streak(:won | :lost))
  expect results.map(fact => fact.scope) == [Scope { team: home }]
}

test "a match has lines about crowds only until it kicks off" {
  finished = all_games()
  odds = Odds(finished)
  stage = each(Stage.before_kick_off, Stage.in_play(Score {}), Stage.full_time(Score {}))
  facts = next_fixtures().flat_map(fixture => {
    search_match(Match { fixture, stage }.added_to(finished), odds, fixture).facts
  })

  expect facts.any(fact => fact.finding.topic == :latest(:crowd)) == (stage == :before_kick_off)
}
