// One sheet with every sort of pin on it, and the text that it's saved as.
import test_tabs { BrowserTab, css, open_tab, wait }
import ./cueing { defeats_ended, if_it_stays, lines_copied, lines_cued, lines_marked, six_wins }
import ./reading { match_address, press_pin }

with test_tabs

const one_of_each: List<Text> = [six_wins, defeats_ended, if_it_stays("1–0")]

// Browsers already hold sheets in this form, so it mustn't change.
const saved_text = `{"lines":["`
  + one_of_each.join(`","`)
  + `"],`
  + `"links":[null,null,{"fixture":{"home":"glasshaven","away":"elmsworth"},`
  + `"fact":{"scope":{"team":"elmsworth","venue":"away","seasons":{"from":1987,"to":2026}},`
  + `"topic":{"streak":"lost"}},"is_out_of_date":true}],`
  + `"watches":[{"fact":{"scope":{"team":"glasshaven","venue":"anywhere",`
  + `"seasons":{"from":1987,"to":2026}},"topic":{"streak":"won"}},"is_out_of_date":true},null,null]}`

// Pins two lines before kick-off and one at 1–0, and ends the match 1–1.
fn pin_one_of_each() -> BrowserTab {
  tab = open_tab(match_address(:glasshaven, :before_kick_off))
  for line in [six_wins, defeats_ended] { press_pin(tab, line) }
  tab.click("Kick off")
  tab.press("h")
  press_pin(tab, if_it_stays("1–0"))
  tab.press("a")
  tab.click("Full time")
  tab
}

test "every sort of pin is saved with its mark, for a tab that follows no match" {
  expect pin_one_of_each().stored(:local, "cue-sheet") == saved_text
  onlooker = open_tab("/")
  expect lines_cued(onlooker) == one_of_each
  expect lines_marked(onlooker) == [six_wins, if_it_stays("1–0")]
}

test "a sheet that was saved in that form opens with its lines, their order and their marks" {
  tab = open_tab("/")
  tab.store(:local, "cue-sheet", saved_text)
  tab.reload()
  expect lines_cued(tab) == one_of_each and lines_marked(tab) == [six_wins, if_it_stays("1–0")]
}

test "a pin that's dragged takes its sort and its mark with it" {
  set_time_limit(120s)
  tab = pin_one_of_each()
  tab.click("Cue sheet")
  wait(1s)
  tab.drag(css(".lines li:last-of-type .cue"), css(".lines li:first-of-type .cue"))
  wait(1s)
  tab.click("Close")
  expect lines_copied(tab)
    == ["OUT OF DATE: {if_it_stays("1–0")}", "OUT OF DATE: {six_wins}", defeats_ended]
  tab.click("Resume")
  tab.press("h")
  expect lines_cued(tab) == [if_it_stays("2–1"), six_wins, defeats_ended]
  expect lines_marked(tab).is_empty()
}
