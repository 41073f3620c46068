test "the search tries each condition that a selection leaves open" {
  expect Selection {}.scopes().size == 12 * 12 * 3
  expect Selection { team: :corvale }.scopes().size == 12 * 3
  expect Selection { opponent: :corvale, venue: :at(:saltings) }.scopes().size == 11
  expect Selection { team: :corvale, opponent: :fennick }.scopes().map(scope => scope.venue)
    == [:anywhere, :home, :away]
}

test "a match is searched for each club in four ways, at home or away as they're playing" {
  scopes = scopes_for(Fixture { home: :corvale, away: :fennick })
  expect scopes.map(scope => (scope.team, scope.conditions())) == [
    (:corvale, []),
    (:corvale, [:at_home]),
    (:corvale, [:against(:fennick)]),
    (:corvale, [:at_home, :against(:fennick)]),
    (:fennick, []),
    (:fennick, [:away]),
    (:fennick, [:against(:corvale)]),
    (:fennick, [:away, :against(:corvale)]),
  ]
}

test "a club doesn't play itself" {
  expect Selection { team: :corvale, opponent: :corvale }.scopes().is_empty()
}

test "a span of seasons is only a condition where it leaves some out" {
  expect Scope { team: :corvale }.conditions().is_empty()
  for seasons in [Seasons { to: 2000 }, Seasons { from: 1988 }, Seasons.between(2000, 1990)] {
    expect Scope { team: :corvale, seasons }.conditions() == [:during(seasons)]
  }
}
