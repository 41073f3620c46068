import test_tabs { css, open_tab }

test "a fixture replaces the selection with its head-to-head" with test_tabs {
  tab = open_tab("/?venue=saltings&from=1990&to=1995")
  fixture = next_fixtures()[0]
  name = "{fixture.home.title} v {fixture.away.title}"
  tab.click(name)
  expect tab.texts(css(".picked")) == ["{fixture.home.title}", "{fixture.away.title}"]
  tab.click(name)
  expect tab.count(css(".picked")) == 0
}
