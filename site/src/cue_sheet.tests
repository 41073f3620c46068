import json
import test_tabs { BrowserTab, css, open_tab, wait }

with test_tabs

test "pinned lines outlast the selection and a reload, and are copied in order" {
  tab = open_tab("/")
  sentences = tab.texts(css(".fact .sentence"))
  tab.click("Pin fact 3")
  tab.click("Pin fact 1")
  tab.click("Corvale")
  tab.reload()
  expect tab.texts(css(".cue-count")) == ["2"]
  tab.click("Cue sheet")
  expect tab.texts(css(".cue")) == [sentences[2], sentences[0]]
  tab.click("Copy all")
  expect tab.copied() == "{sentences[2]}\n{sentences[0]}"
  tab.click("Remove: {sentences[2]}")
  expect tab.texts(css(".cue")) == [sentences[0]]
}

test "pinning twice takes a line off, and an empty sheet says what it's for" {
  tab = open_tab("/")
  tab.click("Pin fact 2")
  expect tab.attribute("Pin fact 2", "aria-pressed") == "true"
  tab.click("Pin fact 2")
  tab.click("Cue sheet")
  expect tab.is_visible("Pin a sentence, and it will wait here until it’s needed.")
  expect tab.is_disabled("Copy all")
}

test "two tabs share one sheet" {
  (one, other) = (open_tab("/"), open_tab("/?team=corvale"))
  one.click("Pin fact 1")
  other.click("Pin fact 1")
  expect one.texts(css(".cue-count")) == ["2"] and other.texts(css(".cue-count")) == ["2"]
}

test "lines can be dragged into a running order" {
  tab = open_tab("/")
  sentences = tab.texts(css(".fact .sentence"))
  for control in ["Pin fact 1", "Pin fact 2", "Cue sheet"] { tab.click(control) }
  wait(1s)
  tab.drag(css(".lines li:first-of-type .cue"), css(".lines li:last-of-type .cue"))
  wait(1s)
  expect tab.texts(css(".cue")) == [sentences[1], sentences[0]]
}

test "a line that's pinned or copied keeps every hedge" {
  tab = open_tab("/?team=dunmarrow&opponent=lythmoor&from=2020")
  sentences = tab.texts(css(".fact .sentence"))
  for hedge in ["Counting from ", " against ", "at least ", "joint-"] {
    expect sentences.any(text => text.contains(hedge))
  }

  for i, text in sentences {
    tab.press("c")
    expect tab.copied() == text

    // The key and the button agree about the line, or the second wouldn't take it off.
    tab.press("p")
    tab.click("Pin fact {i + 1}")
    expect tab.texts(css(".cue-count")) == ["{i}"]
    tab.click("Pin fact {i + 1}")
    tab.press("j")
  }

  tab.click("Cue sheet")
  expect tab.texts(css(".cue")) == sentences
}

// Saves these lines as another tab would while this one is frozen, and so doesn't hear of it.
fn save_unheard(tab: BrowserTab, lines: [Text]) {
  tab.hide()
  tab.store(:local, "cue-sheet", json.encode(Cues { lines }), is_heard: false)
  tab.show()
}

test "pinning a line that another tab has pinned doesn't take it off" {
  tab = open_tab("/")
  line = tab.texts(css("#fact-1 .sentence"))[0]
  save_unheard(tab, [line])
  expect tab.attribute("Pin fact 1", "aria-pressed") == "false"
  tab.click("Pin fact 1")
  expect tab.texts(css(".cue-count")) == ["1"]
}

type Control = pin_button | pin_key | remove_button

test "a control does what it offers, whatever another tab has saved meanwhile" {
  set_time_limit(120s)
  control = each(Control.all)
  takes_off = control == :remove_button or each(false, true)
  is_saved = each(false, true)
  tab = open_tab("/?team=corvale")
  line = tab.texts(css("#fact-1 .sentence"))[0]
  if takes_off { tab.click("Pin fact 1") }
  if control == :remove_button { tab.click("Cue sheet") }
  saved: List<Text> = if is_saved { ["Above", line, "Below"] } else { ["Above", "Below"] }
  save_unheard(tab, saved)
  match control {
    :pin_button => tab.click("Pin fact 1")
    :pin_key => tab.press("p")
    :remove_button => tab.click("Remove: {line}")
  }

  if control != :remove_button { tab.click("Cue sheet") }
  expected: List<Text> = match (takes_off, is_saved) {
    (true, _) => ["Above", "Below"]
    (false, true) => ["Above", line, "Below"]
    (false, false) => ["Above", "Below", line]
  }

  expect tab.texts(css(".cue")) == expected
}
