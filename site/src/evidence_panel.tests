import test_tabs { css, open_tab }
import ./fact_checker { games_described }
import ./history { all_games }

with test_tabs

test "the table lists exactly the games that the sentence counts, newest first" {
  tab = open_tab("/?team=brackwater&opponent=glasshaven")
  text = tab.texts(css("blockquote"))[0]
  expect text.starts_with("Brackwater have lost their last 10 matches against Glasshaven")
  games = games_described(text, all_games()).reversed()
  expect tab.count(css("tbody td:nth-child(1):not([colspan])")) == 10
  for i, game in games[..10] {
    expect tab.texts(css("tbody td"))[6 * i..6 * i + 6] == [
      "{10 - i}",
      short_date(game.date),
      "L {game.scored}–{game.conceded}",
      "Glasshaven",
      "{game.ground.title} ({if game.ground == :saltings { "H" } else { "A" }})",
      Int(game.crowd).with_commas(),
    ]
  }

  tab.click("Just before 1 match")
  expect tab.texts(css("tbody td:nth-child(2)")) == [short_date(games[10].date)]
}

test "choosing another sentence shows its evidence, starting from its proof" {
  tab = open_tab("/")
  tab.click("Just before 1 match")
  tab.click(css("#fact-5"))
  expect tab.texts(css("blockquote")) == tab.texts(css("#fact-5 .sentence"))
  expect tab.texts(css(".evidence [aria-selected=true]")) == ["The run 21 matches"]
}
