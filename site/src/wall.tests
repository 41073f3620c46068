import test_tabs { BrowserTab, css, open_tab }
import ./fact_checker { games_described }
import ./history { all_games }
import ./league

with test_tabs

// Checks that the cells with this class are just those of these games, each in its place.
fn expect_lit(tab: BrowserTab, class: Str, games: [Game]) {
  expect tab.count(css(".wall .{class}")) == games.size
  for game in games {
    cell = css(".wall .{class}.{game.outcome().name}[data-tip^='{short_date(game.date)}:']")
    style = tab.attribute(cell, "style") else ""
    expect style.contains("{game.round + 1} / {game.season - 1986};")
  }
}

test "a first lights its match, its gap and the last time, and leaves other opponents dark" {
  tab = open_tab("/?team=brackwater&opponent=elmsworth")
  text = tab.texts(css("blockquote"))[0]
  expect text.contains("since 14 January 2017, ending a run of 18 such matches without a win")
  games = games_described(text, all_games())
  last = games.size - 1
  expect_lit(tab, "lit-ending", games[last..])
  expect_lit(tab, "lit-proof", games[last - 18..last])
  expect_lit(tab, "lit-before", games[last - 19..last - 18])
  expect tab.count(css(".wall i")) == 873
  expect tab.count(css(".wall i:not(.left-out)")) == games.size
}

test "a streak lights the last run that bettered it, which ends on the date in the sentence" {
  tab = open_tab("/")
  tab.click("Streaks")
  sentences = tab.texts(css(".fact .sentence"))
  at = sentences.find_where(text => text.contains(" since "))
    else panic("some streak isn't a record")
  tab.click(css("#fact-{at + 1}"))
  games = games_described(sentences[at], all_games())
  end = games.find_where(game => sentences[at].ends_with(" {league.long_date(game.date)}."))
    else panic("the date is a game's")
  length = tab.count(css(".wall .lit-better"))
  expect length > tab.count(css(".wall .lit-proof"))
  expect_lit(tab, "lit-better", games[end + 1 - length..end + 1])
}
