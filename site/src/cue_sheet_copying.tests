// The warning that "Copy all" puts before a marked line.
import json
import random
import test_tabs { css, open_tab, wait }
import ./calendar { next_fixtures }
import ./cueing { lines_copied }
import ./cues { Cues }
import ./history { all_games }
import ./match_search { search_match }
import ./matchday { Match, Score }
import ./pins { Pin, pin_for, updated }
import ./rarity { Odds }
import ./reading { match_address }

with test_tabs

// Each fixture's three best lines from before kick-off, and its three best at 1–0.
fn pins_to_draw_from() -> List<Pin> {
  finished = all_games()
  odds = Odds(finished)
  next_fixtures().flat_map(fixture => {
    [Match { fixture }, Match { fixture, stage: :in_play(Score { home: 1 }) }].flat_map(open => {
      facts = search_match(open.added_to(finished), odds, fixture).shortlist(none, 3)
      facts.map(fact => pin_for(fact, open))
    })
  })
}

test "a marked line is copied in its place after a warning, until it holds again" {
  set_time_limit(120s)
  tab = open_tab(match_address(:inchbarrow, :in_play(Score { away: 3 })))
  three = "This is the first time Dunmarrow have scored three or more since 29 August 2026, "
    + "ending a run of 14 matches without scoring three."
  lost = "lost against Dunmarrow since 17 February 2018, ending a run of 17 such matches unbeaten."
  for step in ["Pin fact 1", "Pin fact 2"] { tab.click(step) }
  tab.press("shift+a")
  tab.click("Full time")
  expect lines_copied(tab) == [
    "OUT OF DATE: {three}",
    "Inchbarrow’s 0–2 defeat on 16 January 2027 was the first time they had {lost}",
  ]
  tab.click("Resume")
  tab.press("a")
  expect lines_copied(tab)
    == [three, "If it stays 0–3, this will be the first time Inchbarrow have {lost}"]
}

test "whatever is on the sheet, the copy warns of just the lines that it marks" {
  set_time_limit(120s)
  (finished, pool) = (all_games(), pins_to_draw_from())
  odds = Odds(finished)

  // This tab marks its own match's lines, and finds the others' marks saved.
  tab = open_tab(match_address(:glasshaven, :full_time(Score { away: 1 })))
  tab.click("Cue sheet")
  var rng = random.new(1), marked = 0, sound = 0
  for _ in 0..12 {
    var drawn = rng.sample(pool, Size(1 + rng.below(10)))
    for fixture in next_fixtures() {
      score = Score { home: u8(rng.below(3)), away: u8(rng.below(3)) }
      drawn = updated(drawn, Match { fixture, stage: :full_time(score) }, finished, odds)
    }

    tab.store(:local, "cue-sheet", json.encode(Cues(drawn)))
    tab.click("Copy all")
    var expected = List<Text>()
    for at, line in tab.texts(css(".cue")) {
      is_marked = tab.has_text(css(".lines li:nth-of-type({at + 1})"), "Out of date")
      expected.push(if is_marked { "OUT OF DATE: {line}" } else { line })
      if is_marked { marked += 1 } else { sound += 1 }
    }

    expect expected.size == drawn.size and tab.copied() == expected.join("\n")

    // The notice may be covering the button, and it stays for as long as the pointer is on it.
    tab.hover(css(".cues h2"))
    wait(6s)
  }

  expect marked >= 10 and sound >= 10
}
