// The example in README.md, step by step. If this changes, change that too.
import test_tabs { css, open_tab }
import ./cueing { away_run, if_it_stays, lines_cued, lines_marked, six_wins }
import ./reading { choose_line, dates_listed, lines_listed, press_pin }

with test_tabs

test "the example in README.md runs as it's shown" {
  set_time_limit(120s)
  tab = open_tab("/")
  tab.click("Glasshaven")
  expect lines_listed(tab)[1] == six_wins

  choose_line(tab, six_wins)
  groups = [
    ("The run 6 matches", "proof", 6, "21 Nov 2026", "2 Jan 2027"),
    ("Just before 1 match", "before", 1, "7 Nov 2026", "7 Nov 2026"),
    ("Last to better it 7 matches", "better", 7, "6 Sep 2014", "1 Nov 2014"),
  ]
  for (title, role, size, first, last) in groups {
    tab.click(title)
    dates = dates_listed(tab)
    expect dates.size == size and dates.first() == first and dates.last() == last
    expect tab.count(css(".wall .lit-{role}")) == size
  }

  press_pin(tab, six_wins)
  for step in ["Glasshaven v Elmsworth", "Kick off"] { tab.click(step) }
  tab.press("h")
  expect lines_listed(tab)[1] == if_it_stays("1–0")

  press_pin(tab, if_it_stays("1–0"))
  tab.click("Cue sheet")
  tab.press("h")
  expect tab.texts(css(".cue")) == [six_wins, if_it_stays("2–0")]

  for step in ["Close", "Full time"] { tab.click(step) }
  expect lines_cued(tab) == [six_wins, "Elmsworth have {away_run}"]
  expect lines_marked(tab) == [six_wins]
}
