// The statistician's desk: what she has selected, the match that she's following, the facts that
// those give, and the one she's reading.
import router
import widgets/dialog
import ./address { address_of, address_with, match_from, open_match_from, selection_from }
import ./evidence { Exhibit }
import ./facts { Fact, FactId, Kind }
import ./history
import ./league { Fixture }
import ./match_search { search_match }
import ./matchday { Call, Match }
import ./rarity { Odds }
import ./scope { Selection, head_to_head }
import ./search { search }

const facts_listed = 25

// These are the finished games, which are all that the charts and the ordinary search ever see.
pub live games = history.all_games()
pub live odds = Odds(@games)

pub live selection = selection_from(name => router.query(name))
pub live open_match = open_match_from(name => router.query(name))

// A match is followed from kick-off, whether or not it's open.
pub live followed: Match? = match match_from(name => router.query(name)) {
  some(known) if known.has_kicked_off() => known
  else => none
}

pub var kind: Kind? = none
var chosen_id: FactId? = none

pub live games_searched = @open_match?.added_to(@games) else @games

live ranking = match @open_match {
  some(open) => search_match(@games_searched, @odds, open.fixture)
  none => search(@games, @odds, @selection)
}

pub live listed = @ranking.shortlist(@kind, facts_listed)

// The best fact stands in whenever the one that she chose isn't on the list.
pub live chosen: Fact? = @listed.first_where(fact => fact.id() == @chosen_id) else @listed.first()

pub live exhibits: List<Exhibit> = @chosen.map(evidence.exhibits) else []

// Changes that share a `gesture` are one step for Back, as the moves of a drag should be.
pub fn select(next: Selection, gesture: Str = "") {
  if next == @selection { return }
  @chosen_id = none
  address = @followed.map(it => address_with(next, it, false)) else address_of(next)
  router.step(address, name: gesture)
}

// Only one match is followed, so every other fixture's has yet to kick off.
pub fn match_of(fixture: Fixture) -> Match {
  if @followed is some(known) and known.fixture == fixture { known } else { Match { fixture } }
}

// Opening another fixture drops the followed match, and its score with it, so that asks first.
pub action open(fixture: Fixture) {
  skip if running

  if @followed is some(known) and known.fixture != fixture {
    question = "Drop {known.title()}?"
    if not await dialog.confirm(
      question,
      accept: "Drop it",
      decline: "Keep it",
      is_destructive: true,
    ) {
      return
    }
  }

  @chosen_id = none
  router.step(address_with(head_to_head(fixture), match_of(fixture), true))
}

pub fn call(made: Call) {
  before = @open_match else return
  after = before.after(made)
  if after != before { router.step(address_with(@selection, after, true)) }
}

pub fn show_kind(wanted: Kind?) { @kind = wanted }

pub fn choose(id: FactId) { @chosen_id = id }
