import random
import test_tabs { BrowserTab, css, open_tab, wait }
import ./matchday { Score, Stage }
import ./reading { lines_listed, match_address, scoreboard_words }

with test_tabs

test "the keys move through the list, stop at its top, and pin and copy what's chosen" {
  tab = open_tab("/?team=corvale")
  for key in ["k", "j", "j", "j", "k", "p", "c"] { tab.press(key) }
  third = tab.texts(css("#fact-3 .sentence"))
  expect tab.texts(css("blockquote")) == third and tab.copied() == third[0]
  expect tab.attribute("Pin fact 3", "aria-pressed") == "true"
  tab.press("x")
  expect tab.count(css(".picked")) == 0 and tab.texts(css(".chosen .rank")) == ["1"]
}

test "with nothing listed, the keys do nothing" {
  tab = open_tab("/?team=corvale&opponent=fennick&venue=saltings")
  for key in ["j", "k", "p", "c"] { tab.press(key) }
  expect tab.texts(css(".cue-count")) == ["0"]
}

test "the help lists the keys" {
  tab = open_tab("/")
  tab.press("?")
  expect tab.is_visible("Next sentence") and tab.is_visible("Take back an away goal")
  expect tab.is_visible("Following a match") and tab.is_visible("Pinned lines and the score")
  tab.click("Close")
  expect not tab.is_visible("Next sentence")
}

test "the help opens at its top, even if it's taller than the window" {
  tab = open_tab("/")
  tab.resize(1280, 500)
  tab.press("?")
  expect tab.bounding_box(css("dialog h2")).y >= 0.0
}

test "a line stays pinned if the key is held a moment too long" {
  tab = open_tab("/?team=corvale")
  tab.key_down("p")
  tab.key_repeat("p")
  tab.key_up("p")
  expect tab.texts(css(".cue-count")) == ["1"]
}

test "holding a key does the same as pressing it once, except that j and k go on moving" {
  set_time_limit(120s)
  key = each("j", "k", "p", "c", "x", "?")
  (held, pressed) = (open_tab("/?team=corvale"), open_tab("/?team=corvale", browser: "other"))
  for tab in [held, pressed] { tab.click(css("#fact-5")) }
  held.key_down(key)
  for _ in 0..3 { held.key_repeat(key) }
  held.key_up(key)
  for _ in 0..(if key is "j" | "k" { 4 } else { 1 }) { pressed.press(key) }
  expect held.screen() == pressed.screen()
}

test "h and a add a goal, and with Shift take it back" {
  tab = open_tab(match_address(:glasshaven, :in_play(Score {})))
  goalless = lines_listed(tab)
  for key in ["h", "a", "a", "a", "shift+a"] { tab.press(key) }
  expect scoreboard_words(tab) == "In play, 1–2" and lines_listed(tab) != goalless
  for key in ["shift+a", "shift+a", "shift+h"] { tab.press(key) }
  expect lines_listed(tab) == goalless

  // There's no goal left to take back, so this isn't even a step for Back.
  tab.press("shift+h")
  expect scoreboard_words(tab) == "In play, 0–0" and lines_listed(tab) == goalless
  tab.back()
  expect scoreboard_words(tab) == "In play, 1–0"
}

test "a key that's held adds one goal, and quick presses are all counted, up to 30" {
  set_time_limit(120s)
  tab = open_tab(match_address(:glasshaven, :in_play(Score {})))
  tab.key_down("h")
  tab.key_repeat("h")
  tab.key_up("h")
  for _ in 0..31 { tab.press("a") }
  expect scoreboard_words(tab) == "In play, 1–30"
}

test "the keys still work when the button that had the focus is turned off" {
  tab = open_tab(match_address(:glasshaven, :in_play(Score { home: 1 })))
  tab.click("Take back a goal for Glasshaven")
  tab.press("a")
  expect scoreboard_words(tab) == "In play, 0–1"
}

test "the goal keys do nothing before kick-off, at full time, or in the ordinary search" {
  tab = open_tab("/")
  stages: List<List<Text>> = [
    [],
    ["Glasshaven v Elmsworth"],
    ["Kick off", "Full time"],
    ["Resume", "Clear opponent"],
  ]
  for steps in stages {
    for step in steps { tab.click(step) }
    address = tab.address()
    for key in ["h", "a"] { tab.press(key) }
    expect tab.address() == address
  }
}

// What she may do in the open sheet between goals. Each leaves the focus somewhere else.
type Fidget = next_control | click_heading | copy_all | remove_line | lift_line

fn fidget(tab: BrowserTab, how: Fidget) {
  match how {
    :next_control => tab.press("tab")
    :click_heading => tab.click(css(".cues h2"))
    :copy_all => tab.click("Copy all")
    :remove_line => tab.click(css(".lines li:first-of-type [aria-label^=Remove]"))
    :lift_line => tab.press_in(css(".lines li:first-of-type button:first-of-type"), "space")
  }

  wait(6s)  // Any notice has gone by then.
}

test "a goal key does just the same with the cue sheet open, wherever the focus is" {
  set_time_limit(120s)
  score = Score { home: 29, away: 1 }
  stage = each(Stage.before_kick_off, Stage.in_play(score), Stage.full_time(score))
  is_ordinary = stage is :in_play(_) and each(false, true)
  address = match_address(:glasshaven, stage)
  (open, closed) = (open_tab(address), open_tab(address, browser: "other"))
  for rank in 1..=3 { open.click("Pin fact {rank}") }
  if is_ordinary {
    for tab in [open, closed] { tab.press("x") }
  }

  open.click("Cue sheet")
  var rng = random.new(3), keys: List<Text> = ["h", "a", "shift+h", "shift+a", "alt+h"]
  for how in Fidget.all {
    fidget(open, how)
    rng.shuffle(edit keys)
    for key in keys[..3] {
      for tab in [open, closed] { tab.press(key) }
      expect open.address() == closed.address()
    }
  }

  for tab in [open, closed] {
    tab.key_down("a")
    tab.key_repeat("a")
    tab.key_up("a")
  }

  expect open.address() == closed.address() and open.count(css(".cue")) == 2
}

test "the other keys do nothing while the cue sheet is open" {
  tab = open_tab(match_address(:glasshaven, :in_play(Score { home: 1 })))
  for step in ["Pin fact 2", "Cue sheet"] { tab.click(step) }
  before = tab.screen()
  for key in ["j", "p", "c", "x", "?"] { tab.press(key) }
  expect tab.screen() == before and tab.copied() is none
}
