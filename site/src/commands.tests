import test_tabs { css, open_tab }

with test_tabs

test "the keys move through the list, stop at its top, and pin and copy what's chosen" {
  tab = open_tab("/?team=corvale")
  for key in ["k", "j", "j", "j", "k", "p", "c"] { tab.press(key) }
  third = tab.texts(css("#fact-3 .sentence"))
  expect tab.texts(css("blockquote")) == third and tab.copied() == third[0]
  expect tab.attribute("Pin fact 3", "aria-pressed") == "true"
  tab.press("x")
  expect tab.count(css(".picked")) == 0 and tab.texts(css(".chosen .rank")) == ["1"]
}

test "with nothing listed, the keys do nothing" {
  tab = open_tab("/?team=corvale&opponent=fennick&venue=saltings")
  for key in ["j", "k", "p", "c"] { tab.press(key) }
  expect tab.texts(css(".cue-count")) == ["0"]
}

test "the help lists the keys" {
  tab = open_tab("/")
  tab.press("?")
  expect tab.is_visible("Next sentence")
  tab.click("Close")
  expect not tab.is_visible("Next sentence")
}

test "a line stays pinned if the key is held a moment too long" {
  tab = open_tab("/?team=corvale")
  tab.key_down("p")
  tab.key_repeat("p")
  tab.key_up("p")
  expect tab.texts(css(".cue-count")) == ["1"]
}

test "holding a key does the same as pressing it once, except that j and k go on moving" {
  set_time_limit(120s)
  key = each("j", "k", "p", "c", "x", "?")
  (held, pressed) = (open_tab("/?team=corvale"), open_tab("/?team=corvale", browser: "other"))
  for tab in [held, pressed] { tab.click(css("#fact-5")) }
  held.key_down(key)
  for _ in 0..3 { held.key_repeat(key) }
  held.key_up(key)
  for _ in 0..(if key is "j" | "k" { 4 } else { 1 }) { pressed.press(key) }
  expect held.screen() == pressed.screen()
}
