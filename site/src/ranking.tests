import ./history { all_games }
import ./rarity { Odds }
import ./samples { listed, with_form }
import ./scope { Selection }
import ./search { search }

test "saying at least, or joint, counts as hedging" {
  expect listed(with_form("WWWW"), Selection {}, :streak)[0].hedges() == 1
  expect listed(with_form("LWWWWLWWWW"), Selection {}, :streak)[0].hedges() == 1
}

test "a run that needs no hedge goes above a somewhat rarer one that does" {
  facts = listed(all_games(), Selection { team: :dunmarrow }, none)
  expect facts[1].hedges() == 0
  expect facts[2..].any(fact => fact.hedges() == 1 and fact.rarity > facts[1].rarity)
}

test "the whole league has a full list of each kind" (kind: Kind) {
  facts = listed(all_games(), Selection {}, kind)
  expect facts.size >= 10 and facts.all(fact => kind_of(fact.finding.topic) == kind)
}

test "a shorter list is the top of a longer one, and repeats don't use up its places" {
  all = all_games()
  ranking = search(all, Odds(all), Selection {})
  long = ranking.shortlist(none, 60)
  expect long.size == 60 and long[0] == ranking.facts[0] and long[..] != ranking.facts[..60]
  for limit in [0, 1, 25] {
    expect ranking.shortlist(none, Size(limit))[..] == long[..limit]
  }
}
