import test_tabs { BrowserTab, css, open_tab }
import ./evidence { Role }
import ./fact_checker { games_described }
import ./history { all_games }
import ./league
import ./matchday { Score }
import ./reading { choose_line, chosen_tags, dates_listed, lines_listed, match_address }

with test_tabs

// Checks that the cells with this class are just those of these games, each in its place.
fn expect_lit(tab: BrowserTab, class: Str, games: [Game]) {
  expect tab.count(css(".wall .{class}")) == games.size
  for game in games {
    cell = css(".wall .{class}.{game.outcome().name}[data-tip^='{short_date(game.date)}:']")
    style = tab.attribute(cell, "style") else ""
    expect style.contains("{game.round + 1} / {game.season - 1986};")
  }
}

test "a first lights its match, its gap and the last time, and leaves other opponents dark" {
  tab = open_tab("/?team=brackwater&opponent=elmsworth")
  text = tab.texts(css("blockquote"))[0]
  expect text.contains("since 14 January 2017, ending a run of 18 such matches without a win")
  games = games_described(text, all_games())
  last = games.size - 1
  expect_lit(tab, "lit-ending", games[last..])
  expect_lit(tab, "lit-proof", games[last - 18..last])
  expect_lit(tab, "lit-before", games[last - 19..last - 18])
  expect tab.count(css(".wall i")) == 873
  expect tab.count(css(".wall i:not(.left-out)")) == games.size
}

test "a streak lights the last run that bettered it, which ends on the date in the sentence" {
  tab = open_tab("/")
  tab.click("Streaks")
  sentences = lines_listed(tab)
  at = sentences.find_where(text => text.contains(" since "))
    else panic("some streak isn't a record")
  tab.click(css("#fact-{at + 1}"))
  games = games_described(sentences[at], all_games())
  end = games.find_where(game => sentences[at].ends_with(" {league.long_date(game.date)}."))
    else panic("the date is a game's")
  length = tab.count(css(".wall .lit-better"))
  expect length > tab.count(css(".wall .lit-proof"))
  expect_lit(tab, "lit-better", games[end + 1 - length..end + 1])
}

test "the last to equal a run is lit apart from the last to better it" {
  tab = open_tab("/?team=harrowby")
  text =
    "Harrowby have won their last 3 matches, their joint-longest such run since 3 November 2012."
  choose_line(tab, text)
  expect tab.texts(css("blockquote")) == [text]
  games = games_described(text, all_games())
  end = 1 + (games.find_where(game => "{game.date}" == "2012-11-03") else panic("they played then"))
  equal = List
      .filled_by(games.size - 5, i => i)
      .last_where(i => { games[i..i + 3].all(game => game.scored > game.conceded) })
    else panic("they've won three in a row before")
  expect equal > end
  expect_lit(tab, "lit-better", games[end - 4..end])
  expect_lit(tab, "lit-equal", games[equal..equal + 3])
  expect_lit(tab, "lit-proof", games[games.size - 3..])
  expect tab.count(css(".wall i:not(.lit-none)")) == 4 + 3 + 1 + 3
}

test "the wall leaves dark what a ground or a span leaves out, and says how many were searched" {
  tab = open_tab("/?team=aldermouth&opponent=corvale&venue=quayside&from=2000&to=2019")
  expect tab.count(css(".wall i:not(.left-out)")) == 9
  expect tab.texts(css("figcaption span")) == [
    "Every Aldermouth match, a season to a column",
    "The 9 matches searched for this fact are in color",
  ]
}

test "a condition that the search added darkens the wall too, and a cell tells of its match" {
  tab = open_tab("/")
  tab.click(css("#fact-2"))
  expect tab.texts(css("blockquote"))[0].starts_with(
    "Lythmoor’s 0–1 defeat to Glasshaven on 2 January 2027 was the first time they had failed to score at home"
  )
  expect tab.count(css(".wall i:not(.left-out)"))
    == all_games().count(game => game.team == :lythmoor and game.is_home)
  expect tab.attribute(css(".wall .lit-ending"), "data-tip")
    == "2 Jan 2027: 0–1 defeat to Glasshaven at Tannery Row"
}

test "the match is lit in its place like any other, and marked until full time" {
  tab = open_tab(match_address(:glasshaven, :in_play(Score {})))
  tab.press("h")
  choose_line(
    tab,
    "If it stays 1–0, Glasshaven will have won their last 7 matches, their joint-longest such run since 21 December 2013.",
  )
  expect chosen_tags(tab) == ["2 hedges"] and tab.count(css(".wall .lit-proof")) == 7
  cell = css(".wall .lit-proof.in-play")
  expect (tab.attribute(cell, "style") else "").contains("16 / 40;")
  expect tab.attribute(cell, "data-tip")
    == "16 Jan 2027: In play, 1–0 against Elmsworth at Lantern Field"
  expect tab.texts(css("figcaption .in-play")) == ["In play"]
  tab.click("Last to equal it 7 matches")
  expect dates_listed(tab).last() == "1 Nov 2014"

  tab.click("Full time")
  expect tab.count(css("figure .in-play")) == 0 and tab.count(css(".wall i")) == 874
  expect tab.count(
    css(".lit-proof[data-tip='16 Jan 2027: 1–0 win over Elmsworth at Lantern Field']")
  ) == 1
  tab.click("Clear opponent")
  expect tab.count(css(".wall i")) == 873
}

test "a settled streak has the match in play too, and stays chosen through a goal" {
  tab = open_tab(match_address(:glasshaven, :in_play(Score { home: 1 })))
  line = "Glasshaven have now scored in their last 24 matches at home against Elmsworth, their longest such run on record."
  choose_line(tab, line)
  for key in ["a", "a", "h"] {
    expect chosen_tags(tab) == ["2 hedges", "Outright record"]
    expect tab.count(css(".wall .lit-proof")) == 24 and tab.count(css(".wall .in-play")) == 1
    tab.press(key)
    expect tab.texts(css("blockquote")) == [line]
  }
}

// For test/colors.py, this saves a picture with a line chosen, and says where each cell and swatch
// is.
pub fn photograph(address: Str, line: Str, name: Str) -> Text {
  tab = open_tab(address)
  tab.resize(1280, 1000)
  tab.set_reduced_motion(true)
  choose_line(tab, line)
  tab.screenshot(name)
  var boxes = ""
  for role in Role.all.map(it => "{it.name}") + ["none"] {
    for (place, parent) in [("wall", ".wall"), ("tab", "[role=tab]")] {
      target = css("{parent} .lit-{role}")
      if tab.count(target) == 0 { continue }
      for box in tab.bounding_boxes(target) {
        boxes.add("<{place} {role} {box.x} {box.y} {box.width} {box.height}>")
      }
    }
  }

  boxes
}
