// Several browser tabs with one cue sheet.
import json
import test_tabs { BrowserTab, css, open_tab }
import ./cueing { glasshaven_ahead_by, if_it_stays, lines_cued }
import ./cues { Cues }
import ./reading { press_pin }

with test_tabs

type Control = pin_button | pin_key | remove_button

// Saves these lines as another tab would while this one is frozen, and so doesn't hear of it.
fn save_unheard(tab: BrowserTab, lines: [Text]) {
  tab.hide()
  tab.store(:local, "cue-sheet", json.encode(Cues { lines }), is_heard: false)
  tab.show()
}

test "two tabs share one sheet" {
  (one, other) = (open_tab("/"), open_tab("/?team=corvale"))
  one.click("Pin fact 1")
  other.click("Pin fact 1")
  expect one.texts(css(".cue-count")) == ["2"] and other.texts(css(".cue-count")) == ["2"]
}

test "pinning a line that another tab has pinned doesn't take it off" {
  tab = open_tab("/")
  line = tab.texts(css("#fact-1 .sentence"))[0]
  save_unheard(tab, [line])
  expect tab.attribute("Pin fact 1", "aria-pressed") == "false"
  tab.click("Pin fact 1")
  expect tab.texts(css(".cue-count")) == ["1"]
}

test "a control does what it offers, whatever another tab has saved meanwhile" {
  set_time_limit(120s)
  control = each(Control.all)
  takes_off = control == :remove_button or each(false, true)
  is_saved = each(false, true)
  tab = open_tab("/?team=corvale")
  line = tab.texts(css("#fact-1 .sentence"))[0]
  if takes_off { tab.click("Pin fact 1") }
  if control == :remove_button { tab.click("Cue sheet") }
  saved: List<Text> = if is_saved { ["Above", line, "Below"] } else { ["Above", "Below"] }
  save_unheard(tab, saved)
  match control {
    :pin_button => tab.click("Pin fact 1")
    :pin_key => tab.press("p")
    :remove_button => tab.click("Remove: {line}")
  }

  if control != :remove_button { tab.click("Cue sheet") }
  expected: List<Text> = match (takes_off, is_saved) {
    (true, _) => ["Above", "Below"]
    (false, true) => ["Above", line, "Below"]
    (false, false) => ["Above", "Below", line]
  }

  expect tab.texts(css(".cue")) == expected
}

test "tabs at different scores each word the sheet by their own, and lose none of its lines" {
  (one, other) = (open_tab(glasshaven_ahead_by(1)), open_tab(glasshaven_ahead_by(4)))
  onlooker = open_tab("/")
  press_pin(one, if_it_stays("1–0"))
  one.press("h")
  expect lines_cued(onlooker) == [if_it_stays("2–0")]
  save_unheard(other, ["Above"])
  press_pin(one, if_it_stays("2–0"))
  other.press("h")
  expect lines_cued(one) == ["Above", if_it_stays("2–0")]
  expect lines_cued(other) == ["Above", if_it_stays("5–0")]
  for step in ["Harrowby v Lythmoor", "Drop it"] { one.click(step) }
  expect lines_cued(one) == ["Above", if_it_stays("2–0")]
}

test "a goal doesn't bring back a line that another tab took off" {
  tab = open_tab(glasshaven_ahead_by(1))
  press_pin(tab, if_it_stays("1–0"))
  save_unheard(tab, ["Another"])
  tab.press("h")
  expect lines_cued(tab) == ["Another"]
}
