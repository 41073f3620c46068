// The matches that light up are the right ones.
import ../evidence { Role, exhibits, place_of, roles_by_match }
import ../facts { Fact }

// A match is lit just when it's in one of the groups, and then in that group's color and no other.
pub proof fn a_match_is_lit_as_what_it_is(fact: Fact, at: Size, role: Role) {
  require at < fact.games.size
  require every other in 0..fact.games.size {
    other == at or fact.games[other].match_id != fact.games[at].match_id
  }

  claim (roles_by_match(exhibits(fact)).get(fact.games[at].match_id) == role)
    == (place_of(role, fact) is some((from, to)) and from <= at < to)
}
