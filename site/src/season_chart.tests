import test_tabs { BrowserTab, css, open_blank_tab, open_tab }
import ./history { all_games }
import ./reading { lines_listed }

with test_tabs

// The distance across the chart to the middle of a season's column.
fn offset_of(tab: BrowserTab, season: Int) -> F64 {
  (F64(season - 1987) + 0.5) / 40.0 * tab.bounding_box(css(".seasons")).width
}

fn drag(tab: BrowserTab, from: Int, to: Int) {
  tab.point_at(css(".seasons"), offset_of(tab, from), 20.0)
  tab.pointer_down()
  tab.point_at(css(".seasons"), offset_of(tab, to), 20.0)
  tab.pointer_up()
}

test "a drag in either direction picks a span, which every sentence then states" {
  tab = open_tab("/")
  drag(tab, 2004, 1995)
  expect tab.texts(css(".picked")) == ["1995/96 to 2004/05"]
  expect tab.count(css(".season.selected")) == 10
  sentences = lines_listed(tab)
  expect sentences.size == 25
  expect sentences.all(text => text.starts_with("Counting from 1995/96 to the end of 2004/05, "))
  drag(tab, 2020, 2028)
  expect tab.texts(css(".picked")) == ["2020/21 to 2026/27"]
}

test "a click picks one season, and a second click lets it go" {
  tab = open_tab("/")
  drag(tab, 1999, 1999)
  expect tab.texts(css(".picked")) == ["1999/00"]
  drag(tab, 1999, 1999)
  expect tab.count(css(".picked")) == 0
}

test "the slider sets the span too, and follows Back" {
  tab = open_tab("/")
  tab.type("Last season", "2001")
  expect tab.texts(css(".picked")) == ["1987/88 to 2001/02"]
  expect tab.texts(css("blockquote"))[0].starts_with("As of the end of 2001/02, ")
  tab.back()
  expect tab.value("Last season") == "2026" and tab.count(css(".picked")) == 0
}

test "the columns and the legend count the selected team's results" {
  tab = open_tab("/?team=harrowby&from=1990&to=1990")
  games = all_games().filter(game => game.team == :harrowby and game.season == 1990)
  wins = games.count(game => game.scored > game.conceded)
  draws = games.count(game => game.scored == game.conceded)
  expect tab.texts(css(".legend")) == ["Harrowby won {wins} drew {draws} lost {22 - wins - draws}"]
  expect tab.attribute(css(".season.selected"), "data-tip")
    == "1990/91: won {wins}, drew {draws}, lost {22 - wins - draws}"
}

test "a swipe that the browser takes over for scrolling picks nothing" {
  tab = open_blank_tab()
  tab.add_touch_screen()
  tab.visit("/")
  tab.finger_down(css(".seasons"), offset_of(tab, 2000), 120.0)
  expect tab.texts(css(".picked")) == ["2000/01"]
  tab.finger_move(css(".seasons"), offset_of(tab, 2000), 10.0)
  tab.finger_up()
  expect tab.count(css(".picked")) == 0 and not tab.address().contains("from=")
}

test "the legend says whose results they are, and counts each match once" {
  hosted = all_games().filter(game => game.is_home)
  wins = hosted.count(game => game.scored > game.conceded).with_commas()
  draws = hosted.count(game => game.scored == game.conceded).with_commas()
  defeats = hosted.count(game => game.scored < game.conceded).with_commas()
  tab = open_tab("/")
  expect tab.texts(css(".legend")) == ["Home sides won {wins} drew {draws} lost {defeats}"]
  tab.click("Away")
  expect tab.texts(css(".legend")) == ["Away sides won {defeats} drew {draws} lost {wins}"]
}

test "a column follows the opponent and the ground, and the legend says whose results they are" {
  tab = open_tab("/?opponent=fennick&venue=away&from=1990&to=1990")
  visits =
    all_games().filter(game => game.team == :fennick and game.is_home and game.season == 1990)
  wins = visits.count(game => game.scored < game.conceded)
  draws = visits.count(game => game.scored == game.conceded)
  expect tab.attribute(css(".season.selected"), "data-tip")
    == "1990/91: won {wins}, drew {draws}, lost {11 - wins - draws}"
  expect tab.texts(css(".legend"))
    == ["Fennick’s opponents won {wins} drew {draws} lost {11 - wins - draws}"]
}
