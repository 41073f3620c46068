// The cue sheet agrees with the list, and marks a line that its match has overtaken.
import ../facts { Fact }
import ../league { Game }
import ../match_search { search_match }
import ../matchday { Match }
import ../pins { Pin, pin_for, pinned_as, updated }
import ../rarity { Odds }
import ../sentences { say }

// The cue sheet never disagrees with the list. Wherever the score has gone since a line was pinned,
// if the match's search has that fact, the pin has its words and no mark, and its button finds it.
pub proof fn a_pin_reads_as_its_listed_line(
  pins: [Pin],
  at: Size,
  finished: [Game],
  odds: Odds,
  open: Match,
  fact: Fact,
) {
  require open.stage != :before_kick_off and at < pins.size
  require search_match(open.added_to(finished), odds, open.fixture).facts.has(fact)
  require pins[at].id() == pin_for(fact, open).id()

  spec sheet = updated(pins, open, finished, odds)
  claim sheet[at].line == say(fact) and not sheet[at].is_out_of_date
  claim pinned_as(sheet, pin_for(fact, open)) == sheet[at].id()
}

// A line from before kick-off or from the ordinary search keeps its words. When its club's match
// ends, it's marked just if it's told in the present and those words can no longer be said.
pub proof fn an_overtaken_line_never_looks_sound(
  fact: Fact,
  open: Match?,
  ended: Match,
  finished: [Game],
  odds: Odds,
) {
  require open?.score() is none and ended.stage is :full_time(_)
  require fact.scope.team == ended.fixture.home or fact.scope.team == ended.fixture.away

  spec pin = updated([pin_for(fact, open)], ended, finished, odds)[0]
  spec can_be_said = any later: Fact {
    later.id() == fact.id()
      and later.is_drawn_from(ended.added_to(finished))
      and later.is_rated_by(odds)
      and say(later) == say(fact)
  }

  claim pin.line == say(fact)
  claim pin.is_out_of_date == (is_told_in_the_present(fact) and not can_be_said)
}

// A streak or an old record is told in the present, unless its seasons are over or it's a streak at
// one of the two grounds that closed.
spec fn is_told_in_the_present(fact: Fact) -> Bool {
  fact.scope.seasons.to == 2026 and match fact.finding.topic {
    :streak(_) => fact.scope.venue is not :at(:quayside | :kiln_street)
    :longest(_) | :biggest(_) => true
    :first(_) | :latest(_) => false
  }
}
