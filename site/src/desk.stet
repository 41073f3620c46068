// The statistician's desk: what she has selected, the facts that it gives, and the one she's
// reading.
import router
import ./address { address_of, selection_from }
import ./evidence { Exhibit }
import ./facts { Fact, FactId, Kind }
import ./history
import ./rarity { Odds }
import ./scope { Selection }
import ./search { search }

const facts_listed = 25

pub live games = history.all_games()
live odds = Odds(@games)

pub live selection = selection_from(name => router.query(name))
pub var kind: Kind? = none
var chosen_id: FactId? = none

live ranking = search(@games, @odds, @selection)
pub live listed = @ranking.shortlist(@kind, facts_listed)

// The best fact stands in whenever the one that she chose isn't on the list.
pub live chosen: Fact? = @listed.first_where(fact => fact.id() == @chosen_id) else @listed.first()

pub live exhibits: List<Exhibit> = @chosen.map(evidence.exhibits) else []

// Changes that share a `gesture` are one step for Back, as the moves of a drag should be.
pub fn select(next: Selection, gesture: Str = "") {
  if next == @selection { return }
  @chosen_id = none
  router.step(address_of(next), name: gesture)
}

pub fn show_kind(wanted: Kind?) { @kind = wanted }

pub fn choose(id: FactId) { @chosen_id = id }
