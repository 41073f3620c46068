// When a pinned line is marked "Out of date".
import json
import test_tabs { css, open_tab }
import ./cueing {
  defeats_ended, glasshaven_ahead_by, if_it_stays, lines_copied, lines_cued, lines_marked, six_wins,
}
import ./matchday { Score }
import ./reading { lines_pressed, match_address, press_pin, scoreboard_words }

with test_tabs

const biggest_win = "Elmsworth’s 4–0 win on 13 September 2008 is still their biggest margin of "
  + "victory against Glasshaven on record."

test "a line that the score makes untrue keeps its last words, and is marked until it holds again" {
  set_time_limit(120s)
  tab = open_tab(glasshaven_ahead_by(1))
  press_pin(tab, if_it_stays("1–0"))
  for key in ["h", "a", "a"] { tab.press(key) }
  expect lines_marked(tab) == [if_it_stays("2–1")]
  tab.click("Full time")
  tab.reload()
  expect lines_marked(tab) == [if_it_stays("2–1")]
  for step in ["Cue sheet", "Copy all", "Close", "Resume"] { tab.click(step) }
  expect tab.copied() == "OUT OF DATE: {if_it_stays("2–1")}"
  tab.press("h")
  expect lines_marked(tab).is_empty() and lines_cued(tab) == [if_it_stays("3–2")]
  expect lines_pressed(tab) == [if_it_stays("3–2")]
}

test "a settled line is marked if its goal is taken back, even once the match is dropped" {
  tab = open_tab(glasshaven_ahead_by(1))
  line = "Glasshaven have now scored in their last 24 matches at home against Elmsworth, "
    + "their longest such run on record."
  press_pin(tab, line)
  tab.press("shift+h")
  for step in ["Harrowby v Lythmoor", "Drop it"] { tab.click(step) }
  expect lines_marked(tab) == [line]
  for step in ["Cue sheet", "Remove: {line}"] { tab.click(step) }
  expect tab.count(css(".cue")) == 0
}

test "a line from before kick-off is marked at full time if it speaks in the present" {
  set_time_limit(120s)
  tab = open_tab(match_address(:glasshaven, :before_kick_off))
  for line in [six_wins, defeats_ended] { press_pin(tab, line) }
  tab.click("Kick off")
  tab.press("a")
  expect lines_marked(tab).is_empty()
  tab.click("Full time")
  expect lines_marked(tab) == [six_wins]
    and lines_copied(tab) == ["OUT OF DATE: {six_wins}", defeats_ended]
  tab.click("Resume")
  expect lines_marked(tab).is_empty()

  // The run is now 7.
  for key in ["h", "h"] { tab.press(key) }
  tab.click("Full time")
  expect lines_marked(tab) == [six_wins] and lines_cued(tab) == [six_wins, defeats_ended]

  // Another club's match neither sets a mark nor clears one.
  for step in ["Harrowby v Lythmoor", "Drop it", "Kick off", "Full time"] { tab.click(step) }
  tab.reload()
  expect lines_marked(tab) == [six_wins] and lines_cued(tab) == [six_wins, defeats_ended]

  // If she returns to its own, the mark stays until kick-off.
  for step in ["Glasshaven v Elmsworth", "Drop it"] { tab.click(step) }
  expect lines_marked(tab) == [six_wins]
  tab.click("Kick off")
  expect lines_marked(tab).is_empty()
}

test "a record from the ordinary search is marked just when the match equals or beats it" {
  set_time_limit(120s)
  tab = open_tab("/?team=elmsworth&opponent=glasshaven")
  defeats = "Elmsworth’s longest run of defeats against Glasshaven on record is 9, "
    + "from 21 January 1995 to 20 February 1999."
  winless = "Elmsworth have gone without a win in their last 15 matches at home against Kestrel "
    + "Bay, their longest such run on record."
  for line in [biggest_win, defeats] { press_pin(tab, line) }
  for step in ["Clear opponent", "At home"] { tab.click(step) }
  press_pin(tab, winless)
  for step in ["Glasshaven v Elmsworth", "Kick off"] { tab.click(step) }
  for key in ["a", "a"] { tab.press(key) }
  for goals in 3..=5 {
    tab.press("a")
    tab.click("Full time")
    expect lines_marked(tab) == (if goals == 3 { [] } else { [biggest_win] })
    expect lines_cued(tab) == [biggest_win, defeats, winless]
    tab.click("Resume")
  }
}

test "a line about a ground is only marked by a match there, and a crowd record never is" {
  set_time_limit(120s)
  tab = open_tab("/")
  conceded = "Elmsworth have conceded in their last 23 matches at Lantern Field, their longest "
    + "such run on record."
  margin = "Elmsworth’s 4–2 win over Glasshaven on 20 November 2021 is still their biggest margin "
    + "of victory at Lantern Field on record."
  crowd = "Elmsworth’s 0–1 defeat to Glasshaven on 23 December 2006, watched by 18,822, is still "
    + "their best-attended match at Lantern Field on record."
  elsewhere = "Elmsworth’s 1–0 win over Glasshaven on 8 October 1994 is still their biggest margin "
    + "of victory at Kiln Street on record."
  for step in ["Elmsworth", "Lantern Field"] { tab.click(step) }
  for line in [conceded, margin, crowd] { press_pin(tab, line) }
  tab.click("Kiln Street")
  press_pin(tab, elsewhere)
  for step in ["Glasshaven v Elmsworth", "Kick off"] { tab.click(step) }
  tab.press("a")
  tab.click("Full time")
  expect lines_marked(tab) == [conceded]
  tab.click("Resume")
  tab.press("a")
  tab.click("Full time")
  expect lines_marked(tab) == [conceded, margin]
  expect lines_cued(tab) == [conceded, margin, crowd, elsewhere]
}

test "the best of this season is marked once the match equals it" {
  tab = open_tab("/?team=glasshaven&from=2026")
  line = "Counting only 2026/27, Glasshaven’s 4–1 win over Brackwater on 19 December 2026 is still "
    + "their highest score in that span."
  press_pin(tab, line)
  for step in ["Glasshaven v Elmsworth", "Kick off"] { tab.click(step) }
  for key in ["h", "h", "h"] { tab.press(key) }
  tab.click("Full time")
  expect lines_marked(tab).is_empty()
  tab.click("Resume")
  tab.press("h")
  tab.click("Full time")
  expect lines_marked(tab) == [line]
}

test "a dropped match doesn't mark a line that's pinned afterward, until Back returns to it" {
  tab = open_tab(match_address(:glasshaven, :full_time(Score { away: 1 })))
  for step in ["Harrowby v Lythmoor", "Drop it"] { tab.click(step) }
  tab.press("x")
  tab.click("Glasshaven")
  press_pin(tab, six_wins)
  expect lines_marked(tab).is_empty()
  for _ in 0..3 { tab.back() }
  expect scoreboard_words(tab) == "Full time, 0–1" and lines_marked(tab) == [six_wins]
}

test "a line that's pinned from the ordinary search after full time is saved with its mark" {
  tab = open_tab(match_address(:glasshaven, :full_time(Score { away: 4 })))
  tab.press("x")
  for step in ["Elmsworth", "Against Glasshaven"] { tab.click(step) }
  press_pin(tab, biggest_win)
  expect lines_marked(tab) == [biggest_win] and lines_pressed(tab) == [biggest_win]
  expect lines_marked(open_tab("/")) == [biggest_win]
}

test "a line that was saved with only its words is never marked" {
  tab = open_tab(match_address(:glasshaven, :in_play(Score { away: 1 })))
  old_sheet = json.fill(`{"lines":[?],"links":[null]}`, six_wins)
  tab.store(:local, "cue-sheet", old_sheet)
  tab.click("Full time")
  expect lines_copied(tab) == [six_wins] and tab.stored(:local, "cue-sheet") == old_sheet
}
