// Facts in order, best first, and the list that's taken from them.
import ./facts { Fact, Kind, kind_of }
import ./league { Club }
import ./repeats { is_repeat, repeats }

pub type Ranking { pub readonly facts: List<Fact> }
  claim is_best_first(@facts)

// On a tie, the facts about the `favored` club come first.
pub fn Ranking.new(take facts: List<Fact>, favored: Club? = none) -> Ranking {
  claim every fact: Fact { result.facts.has(fact) == (old facts).has(fact) }

  facts.sort_by(fact => (-fact.priority(), fact.scope.team != favored))
  Ranking { facts }
}

// A hedge costs five bits of rarity, which is a factor of 32.
pub spec fn merit(fact: Fact) -> Int { fact.rarity - 50 * fact.hedges() }

pub spec fn is_best_first(facts: [Fact]) -> Bool {
  every lower in 0..facts.size {
    every upper in 0..lower { merit(facts[upper]) >= merit(facts[lower]) }
  }
}

// The best facts of a kind, or of every kind, leaving out any that only repeats a better one.
pub fn Ranking.shortlist(self, kind: Kind?, limit: Size) -> List<Fact> {
  claim result.size <= limit and is_best_first(result)
  claim every fact in result { @facts.has(fact) and is_of_kind(fact, kind) }

  // The best fact heads the list, and no line repeats one above it.
  claim if limit > 0 {
    result.first() == @facts.first_where(fact => is_of_kind(fact, kind))
  }

  claim every lower in 0..result.size {
    every upper in 0..lower { not is_repeat(result[lower], result[upper]) }
  }

  // A fact is only left out if it repeats one that's as good, or the list is full of such.
  claim every fact in @facts {
    if is_of_kind(fact, kind) {
      is_covered(fact, result)
        or (result.size == limit and every better in result { merit(better) >= merit(fact) })
    }
  }

  var kept = List<Fact>()
  for at, fact in @facts {
    invariant every earlier in kept {
      any i in 0..at { @facts[i] == earlier }
    }

    if kept.size == limit { break }
    is_wanted = kind is none or kind == kind_of(fact.finding.topic)
    if is_wanted and not kept.any(better => repeats(fact, better)) { kept.push(fact) }
  }

  kept
}

pub spec fn is_of_kind(fact: Fact, kind: Kind?) -> Bool {
  kind is none or kind == kind_of(fact.finding.topic)
}

pub spec fn is_covered(fact: Fact, listed: [Fact]) -> Bool {
  listed.has(fact)
    or any better in listed { merit(better) >= merit(fact) and is_repeat(fact, better) }
}
