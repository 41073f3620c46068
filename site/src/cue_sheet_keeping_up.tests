// Which pinned lines are reworded as the score changes, and how.
import json
import test_tabs { css, open_tab, wait }
import ./cueing { away_run, glasshaven_ahead_by, if_it_stays, lines_cued, six_wins }
import ./matchday { Score }
import ./reading { lines_pressed, match_address, press_pin }

with test_tabs

test "a pinned line keeps up with the score and the whistle, and is still the same pin" {
  set_time_limit(120s)
  tab = open_tab(glasshaven_ahead_by(1))
  press_pin(tab, if_it_stays("1–0"))
  for (key, score) in [("h", "2–0"), ("a", "2–1"), ("shift+a", "2–0")] {
    tab.press(key)
    expect lines_cued(tab) == [if_it_stays(score)] and lines_pressed(tab) == [if_it_stays(score)]
  }

  tab.click("Full time")
  expect lines_cued(tab) == ["Elmsworth have {away_run}"] and lines_pressed(tab) == lines_cued(tab)
  tab.click("Resume")
  expect lines_cued(tab) == [if_it_stays("2–0")]
  press_pin(tab, if_it_stays("2–0"))
  expect lines_cued(tab).is_empty() and lines_pressed(tab).is_empty()
}

test "lines keep their running order through a goal, and are copied as they now read" {
  tab = open_tab(match_address(:inchbarrow, :in_play(Score { away: 3 })))
  drought = "since 29 August 2026, ending a run of 14 matches without scoring three."
  unbeaten =
    "lost against Dunmarrow since 17 February 2018, ending a run of 17 such matches unbeaten."
  settled = "This is the first time Dunmarrow have scored three or more {drought}"
  press_pin(tab, settled)
  press_pin(tab, "If it stays 0–3, this will be the first time Inchbarrow have {unbeaten}")
  tab.click("Cue sheet")
  wait(1s)
  tab.drag(css(".lines li:last-of-type .cue"), css(".lines li:first-of-type .cue"))
  wait(1s)
  tab.click("Close")
  tab.press("h")
  expect lines_cued(tab)
    == ["If it stays 1–3, this will be the first time Inchbarrow have {unbeaten}", settled]
  for step in ["Full time", "Cue sheet", "Copy all"] { tab.click(step) }
  expect tab.copied()
    == "Inchbarrow’s 1–3 defeat on 16 January 2027 was the first time they had {unbeaten}\n"
      + "Dunmarrow’s 3–1 win over Inchbarrow on 16 January 2027 was the first time they had "
      + "scored three or more {drought}"
}

test "a line keeps up after a reload, on another tab of the list, and through Back" {
  tab = open_tab(match_address(:aldermouth, :in_play(Score { home: 1 })))
  run = "Aldermouth will have won their last 7 matches against Fennick, their longest such run on record."
  press_pin(tab, "If it stays 1–0, {run}")
  tab.reload()
  tab.click("Firsts")
  tab.press("h")
  expect lines_cued(tab) == ["If it stays 2–0, {run}"]
  tab.back()
  expect lines_cued(tab) == ["If it stays 1–0, {run}"]
}

test "a line goes by the match behind an ordinary search, and stays once that's dropped" {
  tab = open_tab(match_address(:corvale, :in_play(Score { home: 1 })))
  first = "this will be the first time Corvale have kept a clean sheet since 3 October 2026, "
    + "ending a run of 10 matches without a clean sheet."
  press_pin(tab, "If it stays 1–0, {first}")
  for key in ["h", "x"] { tab.press(key) }
  expect lines_cued(tab) == ["If it stays 2–0, {first}"]
  for step in ["Harrowby v Lythmoor", "Drop it"] { tab.click(step) }
  tab.reload()
  expect lines_cued(tab) == ["If it stays 2–0, {first}"]
  tab.click("Kick off")
  expect lines_cued(tab) == ["If it stays 2–0, {first}"]

  // It's the same match if she returns to it.
  for step in ["Corvale v Kestrel Bay", "Drop it"] { tab.click(step) }
  expect lines_cued(tab) == ["If it stays 2–0, {first}"]
  tab.click("Kick off")
  expect lines_cued(tab) == ["If it stays 0–0, {first}"]
}

test "a line from before kick-off or from the ordinary search stays as it was saved" {
  tab = open_tab(match_address(:glasshaven, :before_kick_off))
  press_pin(tab, six_wins)
  tab.click("Kick off")
  tab.press("h")
  expect lines_cued(tab) == [six_wins] and lines_pressed(tab).is_empty()

  // The ordinary search has the same run, without this match. That's another line.
  press_pin(tab, if_it_stays("1–0"))
  tab.press("x")
  defeats = "Elmsworth have lost their last 10 matches away from home, "
    + "their joint-longest such run since 30 December 1989."
  for step in ["Elmsworth", "Away"] { tab.click(step) }
  expect lines_pressed(tab).is_empty()
  press_pin(tab, defeats)
  tab.click("Glasshaven 1–0 Elmsworth")
  tab.press("h")
  expect lines_cued(tab) == [six_wins, if_it_stays("2–0"), defeats]
}

test "an old sheet's lines stay as they were, even when a new line comes to read the same" {
  tab = open_tab(glasshaven_ahead_by(1))
  old_sheet = json.fill(`{"lines":[?,"Below"]}`, if_it_stays("1–0"))
  tab.store(:local, "cue-sheet", old_sheet)
  tab.reload()
  expect lines_pressed(tab) == [if_it_stays("1–0")]
  tab.press("h")
  expect lines_cued(tab) == [if_it_stays("1–0"), "Below"]
  expect tab.stored(:local, "cue-sheet") == old_sheet

  press_pin(tab, if_it_stays("2–0"))
  tab.press("shift+h")
  expect lines_cued(tab) == [if_it_stays("1–0"), "Below", if_it_stays("1–0")]
  press_pin(tab, if_it_stays("1–0"))
  expect lines_cued(tab) == [if_it_stays("1–0"), "Below"]
}
