// Keeping the score while the cue sheet is open.
import json
import random
import test_tabs { BrowserTab, css, open_tab, wait }
import ./cueing { glasshaven_ahead_by, if_it_stays }
import ./cues { Cues }
import ./matchday { Score, Stage }
import ./reading { match_address, press_pin, scoreboard_words }

with test_tabs

// What she may do in the open sheet between goals. Each leaves the focus somewhere else.
type Fidget = next_control | click_heading | copy_all | remove_line | lift_line

fn fidget(tab: BrowserTab, how: Fidget) {
  match how {
    :next_control => tab.press("tab")
    :click_heading => tab.click(css(".cues h2"))
    :copy_all => tab.click("Copy all")
    :remove_line => tab.click(css(".lines li:first-of-type [aria-label^=Remove]"))
    :lift_line => tab.press_in(css(".lines li:first-of-type button:first-of-type"), "space")
  }

  wait(6s)  // Any notice has gone by then.
}

// The clubs, score and stage that the open sheet shows.
fn match_shown(tab: BrowserTab) -> Text { tab.texts(css(".cues .followed > *")).join(", ") }

test "the goal keys work while the sheet is open, and it shows the score as its lines keep up" {
  set_time_limit(120s)
  tab = open_tab(glasshaven_ahead_by(1))
  press_pin(tab, if_it_stays("1–0"))
  tab.click("Cue sheet")
  tab.press("h")
  expect tab.texts(css(".cue")) == [if_it_stays("2–0")]
  expect match_shown(tab) == "Glasshaven 2–0 Elmsworth, In play"
  for key in ["a", "a"] { tab.press(key) }
  expect match_shown(tab) == "Glasshaven 2–2 Elmsworth, In play"
  expect tab.count(css(".out-of-date")) == 1
  tab.press("shift+a")
  expect tab.texts(css(".cue")) == [if_it_stays("2–1")] and tab.count(css(".out-of-date")) == 0
  tab.click("Close")
  expect scoreboard_words(tab) == "In play, 2–1"
  for step in ["Full time", "Cue sheet"] { tab.click(step) }
  tab.press("h")
  expect match_shown(tab) == "Glasshaven 2–1 Elmsworth, Full time"
}

test "a goal key does just the same with the cue sheet open, wherever the focus is" {
  set_time_limit(120s)
  score = Score { home: 29, away: 1 }
  stage = each(Stage.before_kick_off, Stage.in_play(score), Stage.full_time(score))
  is_ordinary = stage is :in_play(_) and each(false, true)
  address = match_address(:glasshaven, stage)
  (open, closed) = (open_tab(address), open_tab(address, browser: "other"))
  for rank in 1..=3 { open.click("Pin fact {rank}") }
  if is_ordinary {
    for tab in [open, closed] { tab.press("x") }
  }

  open.click("Cue sheet")
  var rng = random.new(3), keys: List<Text> = ["h", "a", "shift+h", "shift+a", "alt+h"]
  for how in Fidget.all {
    fidget(open, how)
    rng.shuffle(edit keys)
    for key in keys[..3] {
      for tab in [open, closed] { tab.press(key) }
      expect open.address() == closed.address()
    }
  }

  for tab in [open, closed] {
    tab.key_down("a")
    tab.key_repeat("a")
    tab.key_up("a")
  }

  expect open.address() == closed.address() and open.count(css(".cue")) == 2
}

test "the other keys do nothing while the cue sheet is open" {
  tab = open_tab(match_address(:glasshaven, :in_play(Score { home: 1 })))
  for step in ["Pin fact 2", "Cue sheet"] { tab.click(step) }
  before = tab.screen()
  for key in ["j", "p", "c", "x", "?"] { tab.press(key) }
  expect tab.screen() == before and tab.copied() is none
}

test "the sheet shows a match behind an ordinary search, and none until one has kicked off" {
  tab = open_tab("/")
  steps: List<(List<Text>, Text)> = [
    ([], ""),
    (["Corvale v Kestrel Bay"], ""),
    (["Kick off", "Clear opponent"], "Corvale 0–0 Kestrel Bay, In play"),
  ]
  for (controls, shown) in steps {
    for control in controls + ["Cue sheet"] { tab.click(control) }
    expect match_shown(tab) == shown
    tab.click("Close")
  }
}

test "the score stays in view when a long sheet is scrolled" {
  tab = open_tab(match_address(:corvale, :in_play(Score { home: 30, away: 30 })))
  (width, height) = each((1280, 720), (320, 600))
  tab.resize(width, height)
  tab.store(:local, "cue-sheet", json.encode(Cues { lines: List.filled_by(40, i => "Line {i}") }))
  tab.click("Cue sheet")
  wait(1s)
  tab.scroll_by(css(".cues"), 0.0, 10_000.0)
  wait(1s)
  expect tab.bounding_box(css(".lines li:first-of-type")).y < 0.0
  box = tab.bounding_box(css(".cues .followed"))
  expect 0.0 <= box.y and box.y + box.height <= 120.0
  expect not tab.overflows_horizontally(css(".cues"))
}
