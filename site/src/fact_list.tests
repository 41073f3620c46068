import test_tabs { css, open_tab }
import ./reading { choose_line, chosen_tags, dates_listed }

with test_tabs

test "a record is listed when the latest match equals it, however soon after the last time" {
  tab = open_tab("/?team=glasshaven&venue=saltings")
  choose_line(
    tab,
    "Glasshaven’s 4–1 win over Brackwater on 19 December 2026 was their joint-highest score at Saltings on record.",
  )
  expect chosen_tags(tab) == ["2 hedges", "Equals record"]
  tab.click("Last to equal it 1 match")
  expect dates_listed(tab) == ["4 Oct 2025"] and tab.texts(css("tbody .win")) == ["W 4–0"]
}
