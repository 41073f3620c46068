import test_tabs { css, open_tab }
import ./matchday { Score }
import ./reading { lines_listed, match_address, scoreboard_words }

with test_tabs

test "the keys move through the list, stop at its top, and pin and copy what's chosen" {
  tab = open_tab("/?team=corvale")
  for key in ["k", "j", "j", "j", "k", "p", "c"] { tab.press(key) }
  third = tab.texts(css("#fact-3 .sentence"))
  expect tab.texts(css("blockquote")) == third and tab.copied() == third[0]
  expect tab.attribute("Pin fact 3", "aria-pressed") == "true"
  tab.press("x")
  expect tab.count(css(".picked")) == 0 and tab.texts(css(".chosen .rank")) == ["1"]
}

test "with nothing listed, the keys do nothing" {
  tab = open_tab("/?team=corvale&opponent=fennick&venue=saltings")
  for key in ["j", "k", "p", "c"] { tab.press(key) }
  expect tab.texts(css(".cue-count")) == ["0"]
}

test "a line stays pinned if the key is held a moment too long" {
  tab = open_tab("/?team=corvale")
  tab.key_down("p")
  tab.key_repeat("p")
  tab.key_up("p")
  expect tab.texts(css(".cue-count")) == ["1"]
}

test "holding a key does the same as pressing it once, except that j and k go on moving" {
  set_time_limit(120s)
  key = each("j", "k", "p", "c", "x", "?")
  (held, pressed) = (open_tab("/?team=corvale"), open_tab("/?team=corvale", browser: "other"))
  for tab in [held, pressed] { tab.click(css("#fact-5")) }
  held.key_down(key)
  for _ in 0..3 { held.key_repeat(key) }
  held.key_up(key)
  for _ in 0..(if key is "j" | "k" { 4 } else { 1 }) { pressed.press(key) }
  expect held.screen() == pressed.screen()
}

test "h and a add a goal, and with Shift take it back" {
  tab = open_tab(match_address(:glasshaven, :in_play(Score {})))
  goalless = lines_listed(tab)
  for key in ["h", "a", "a", "a", "shift+a"] { tab.press(key) }
  expect scoreboard_words(tab) == "In play, 1–2" and lines_listed(tab) != goalless
  for key in ["shift+a", "shift+a", "shift+h"] { tab.press(key) }
  expect lines_listed(tab) == goalless

  // There's no goal left to take back, so this isn't even a step for Back.
  tab.press("shift+h")
  expect scoreboard_words(tab) == "In play, 0–0" and lines_listed(tab) == goalless
  tab.back()
  expect scoreboard_words(tab) == "In play, 1–0"
}

test "a key that's held adds one goal, and quick presses are all counted, up to 30" {
  set_time_limit(120s)
  tab = open_tab(match_address(:glasshaven, :in_play(Score {})))
  tab.key_down("h")
  tab.key_repeat("h")
  tab.key_up("h")
  for _ in 0..31 { tab.press("a") }
  expect scoreboard_words(tab) == "In play, 1–30"
}

test "the keys still work when the button that had the focus is turned off" {
  tab = open_tab(match_address(:glasshaven, :in_play(Score { home: 1 })))
  tab.click("Take back a goal for Glasshaven")
  tab.press("a")
  expect scoreboard_words(tab) == "In play, 0–1"
}

test "the goal keys do nothing before kick-off, at full time, or in the ordinary search" {
  tab = open_tab("/")
  stages: List<List<Text>> = [
    [],
    ["Glasshaven v Elmsworth"],
    ["Kick off", "Full time"],
    ["Resume", "Clear opponent"],
  ]
  for steps in stages {
    for step in steps { tab.click(step) }
    address = tab.address()
    for key in ["h", "a"] { tab.press(key) }
    expect tab.address() == address
  }
}

test "nor do they while Help is open, or while the page asks about dropping the match" {
  tab = open_tab(match_address(:glasshaven, :in_play(Score { home: 1 })))
  tab.click("Help")
  tab.press("h")
  tab.click("Close")
  expect scoreboard_words(tab) == "In play, 1–0"
  tab.click("Harrowby v Lythmoor")
  tab.press("a")
  expect tab.texts(css("dialog h2")) == ["Drop Glasshaven 1–0 Elmsworth?"]
  tab.click("Keep it")
  tab.press("h")
  expect scoreboard_words(tab) == "In play, 2–0"
}
