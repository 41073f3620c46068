// The list puts plain lines first, and never drops a line for a weaker one.
import ../facts { Fact, Kind }
import ../league { Game }
import ../ranking { Ranking, is_of_kind, merit }
import ../sentences { sentence }

// Going by the sentences alone, one only goes above a plainer one if it's rarer.
pub proof fn more_hedging_needs_a_rarer_feat(
  ranking: Ranking,
  kind: Kind?,
  limit: Size,
  upper: Size,
  lower: Size,
) {
  spec listed = ranking.shortlist(kind, limit)
  claim if upper < lower < listed.size
      and sentence(listed[upper]).count(part => part.is_hedge())
        > sentence(listed[lower]).count(part => part.is_hedge()) {
    listed[upper].rarity > listed[lower].rarity
  }
}

// While the list has room, a fact is only left off it for a line that says as much.
pub proof fn nothing_is_dropped_for_a_weaker_line(
  ranking: Ranking,
  kind: Kind?,
  limit: Size,
  fact: Fact,
) {
  require ranking.facts.has(fact) and is_of_kind(fact, kind)

  spec listed = ranking.shortlist(kind, limit)
  claim listed.size == limit or listed.has(fact) or any line in listed { says_as_much(line, fact) }
}

// A best that nothing has equaled is only left off the list for want of room, or for a line that
// says as much and has never been equaled either.
pub proof fn a_sole_best_never_gives_way_to_a_joint_one(
  ranking: Ranking,
  kind: Kind?,
  limit: Size,
  fact: Fact,
) {
  require ranking.facts.has(fact) and is_of_kind(fact, kind)
  require fact.honor() is not none and fact.finding.equal is none

  spec listed = ranking.shortlist(kind, limit)
  spec has_no_room = listed.size == limit and every line in listed { merit(line) >= merit(fact) }
  claim listed.has(fact) or has_no_room or any line in listed {
    says_as_much(line, fact) and line.finding.standing() == :record
  }
}

// The line takes in the fact's matches, and is a record if the fact is. If the fact is a run, then
// anyone who hears the line knows that those matches made such a run.
spec fn says_as_much(line: Fact, fact: Fact) -> Bool {
  is_same_side = line.scope.team == fact.scope.team
  (every game in fact.counted() {
    any theirs in line.counted() { theirs.match_id == game.match_id }
  })
    and (fact.honor() is none or line.honor() is not none)
    and if fact.finding.topic.contest() is :run(unsaid) {
      line.finding.topic.contest() is :run(said) and every game: Game {
        if said.holds(game) {
          unsaid.holds(if is_same_side { game } else { game.reversed() })
        }
      }
    }
}
