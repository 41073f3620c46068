// The ranked list of things to say.
import widgets/tabs
import ./cue_sheet { PinButton }
import ./desk
import ./facts { Fact, Kind, kind_of }
import ./matchday { Match }
import ./scope { Selection }
import ./sentence_view { Sentence }

const kinds: List<Kind?> = [none, :streak, :record, :first]

pub view FactList() {
  <section class="panel facts" aria-label="Things to say">
    <header>
      <h2>"Things to say"</h2>
      <tabs.Tabs
        id="kinds"
        aria-label="Kind of fact"
        items={kinds}
        selected={desk.kind}
        on.select={desk.show_kind(value)}
      >
        view label(kind) { {kind?.plural else "All"} }
      </tabs.Tabs>
    </header>
    if desk.open_match is none and desk.followed is some(followed) {
      <LeftOut followed={followed}/>
    }
    <tabs.Panel
      id="kinds"
      class="scroller"
      key={(desk.selection, desk.open_match?.fixture, desk.kind)}
    >
      if desk.listed.is_empty() { <NothingToSay/> }
      <ol>
        for rank, fact in desk.listed key rank { <Row fact={fact} rank={rank + 1}/> }
      </ol>
    </tabs.Panel>
  </section>
}

view LeftOut(followed: Match) {
  <p class="left-out-match">
    "This search leaves this match out: {followed.title()} "
    "({followed.stage.title().lower_ascii()})."
  </p>
}

view Row(fact: Fact, rank: Int) {
  live is_chosen = desk.chosen?.id() == fact.id()

  <li class.chosen={@is_chosen}>
    <button class="plain fact" id="fact-{rank}" aria-pressed={@is_chosen} on.click={choose(fact)}>
      <span class="rank">"{rank}"</span>
      <Sentence fact={fact}/>
      <Tags fact={fact}/>
    </button>
    <PinButton fact={fact} label="Pin fact {rank}" class="corner"/>
  </li>
}

// On a phone the evidence is below the list, where she wouldn't see it light up.
fn choose(fact: Fact) {
  desk.choose(fact.id())
  if Window.matches_media("(max-width: 800px)") { Window.scroll_into_view("evidence") }
}

view Tags(fact: Fact) {
  live hedges = fact.hedges()

  <span class="tags">
    <span class="kind">{kind_of(fact.finding.topic).title}</span>
    <span class="hedges">
      if @hedges == 0 { "No hedging" } else { {@hedges.with_noun("hedge", "hedges")} }
    </span>
    <span class="rarity" role="img" aria-label="Rarity {fact.stars()} of 5">
      "Rarity"
      for star in 1..=5 { <i class.on={star <= fact.stars()}></i> }
    </span>
    if fact.label() is some(label) { <span class="record">{label}</span> }
  </span>
}

view NothingToSay() {
  <div class="empty">
    if desk.games.any(game => desk.selection.admits(game)) {
      <p>"Nothing here is rare enough to be worth saying."</p>
    } else {
      <p>"No match fits this selection."</p>
    }
    if desk.kind is not none {
      <button on.click={desk.show_kind(none)}>"Show every kind"</button>
    }
    <button on.click={desk.select(Selection {})}>"Search the whole league"</button>
  </div>
}
