import ./history { all_games }
import ./samples { with_form }

fn listed(games: [Game], selection: Selection, kind: Kind?) -> List<Fact> {
  search(games, Odds(all_games()), selection).shortlist(kind, 30)
}

test "each streak is said once, with the fewest conditions and from one side" {
  streaks = listed(with_form("LWWWWWW"), Selection {}, :streak)
  expect streaks.map(fact => (fact.finding.topic, fact.hedges()))
    == [(:streak(:clean_sheet), 0), (:streak(:won), 0), (:streak(:no_draw), 1)]
}

test "a condition is added where it turns up a streak that's rare enough" {
  var games = with_form("LWWWWWWWWL")
  games[9].opponent = :harrowby
  best = listed(games, Selection { team: :corvale }, :streak)[0]
  expect best.scope.conditions() == [:against(:fennick)] and best.finding.mark.size == 8
}

test "a short run isn't worth saying, and nor is anything about no games" {
  expect listed(with_form("LWW"), Selection {}, none).is_empty()
  expect listed([], Selection {}, none).is_empty()
}

test "saying at least, or joint, counts as hedging" {
  expect listed(with_form("WWWW"), Selection {}, :streak)[0].hedges() == 1
  expect listed(with_form("LWWWWLWWWW"), Selection {}, :streak)[0].hedges() == 1
}

test "the whole league has a full list of each kind" (kind: Kind) {
  facts = listed(all_games(), Selection {}, kind)
  expect facts.size >= 10 and facts.all(fact => kind_of(fact.finding.topic) == kind)
}

test "a run that needs no hedge goes above a somewhat rarer one that does" {
  facts = listed(all_games(), Selection { team: :dunmarrow }, none)
  expect facts[1].hedges() == 0
  expect facts[2..].any(fact => fact.hedges() == 1 and fact.rarity > facts[1].rarity)
}
