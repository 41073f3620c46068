// Pinning lines, taking them off and putting them in order. The files named cue_sheet_….tests have
// the sheet's other subjects.
import test_tabs { css, open_tab, wait }
import ./reading { lines_listed }

with test_tabs

test "pinned lines outlast the selection and a reload, and are copied in order" {
  tab = open_tab("/")
  sentences = lines_listed(tab)
  tab.click("Pin fact 3")
  tab.click("Pin fact 1")
  tab.click("Corvale")
  tab.reload()
  expect tab.texts(css(".cue-count")) == ["2"]
  tab.click("Cue sheet")
  expect tab.texts(css(".cue")) == [sentences[2], sentences[0]]
  tab.click("Copy all")
  expect tab.copied() == "{sentences[2]}\n{sentences[0]}"
  tab.click("Remove: {sentences[2]}")
  expect tab.texts(css(".cue")) == [sentences[0]]
}

test "pinning twice takes a line off, and an empty sheet says what it's for" {
  tab = open_tab("/")
  tab.click("Pin fact 2")
  expect tab.attribute("Pin fact 2", "aria-pressed") == "true"
  tab.click("Pin fact 2")
  tab.click("Cue sheet")
  expect tab.is_visible("Pin a sentence, and it will wait here until it’s needed.")
  expect tab.is_disabled("Copy all")
}

test "lines can be dragged into a running order" {
  tab = open_tab("/")
  sentences = lines_listed(tab)
  for control in ["Pin fact 1", "Pin fact 2", "Cue sheet"] { tab.click(control) }
  wait(1s)
  tab.drag(css(".lines li:first-of-type .cue"), css(".lines li:last-of-type .cue"))
  wait(1s)
  expect tab.texts(css(".cue")) == [sentences[1], sentences[0]]
}

test "a line that's pinned or copied keeps every hedge" {
  tab = open_tab("/?team=dunmarrow&opponent=lythmoor&from=2020")
  sentences = lines_listed(tab)
  for hedge in ["Counting from ", " against ", "at least ", "joint-"] {
    expect sentences.any(text => text.contains(hedge))
  }

  for i, text in sentences {
    tab.press("c")
    expect tab.copied() == text

    // The key and the button agree about the line, or the second wouldn't take it off.
    tab.press("p")
    tab.click("Pin fact {i + 1}")
    expect tab.texts(css(".cue-count")) == ["{i}"]
    tab.click("Pin fact {i + 1}")
    tab.press("j")
  }

  tab.click("Cue sheet")
  expect tab.texts(css(".cue")) == sentences
}
