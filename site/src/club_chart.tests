import test_tabs { css, open_tab }
import ./history { all_games }
import ./reading { lines_listed }

with test_tabs

test "clicking a team and an opponent narrows the facts, and clicking again lets go" {
  tab = open_tab("/")
  tab.click("Corvale")
  tab.click("Against Fennick")
  sentences = lines_listed(tab)
  expect sentences.size > 3
  expect sentences.all(text => text.starts_with("Corvale") and text.contains("against Fennick"))
  tab.click("Corvale")
  expect tab.texts(css(".picked")) == ["Fennick"]
  tab.click("Clear opponent")
  expect tab.count(css(".picked")) == 0
}

test "picking the opponent as the team swaps them, and Back undoes it" {
  tab = open_tab("/?team=corvale&opponent=fennick")
  tab.click(css(".team-bars [aria-label=Fennick]"))
  expect tab.texts(css(".picked")) == ["Fennick", "Corvale"]
  tab.back()
  expect tab.texts(css(".picked")) == ["Corvale", "Fennick"]
}

test "an opponent's bar has the team's results against them, in the rest of the selection" {
  tab = open_tab("/?team=corvale&opponent=harrowby&venue=away&from=2000&to=2019")
  games = all_games().filter(game => {
    game.team == :corvale
      and game.opponent == :fennick
      and not game.is_home
      and 2000 <= game.season <= 2019
  })

  wins = games.count(game => game.scored > game.conceded)
  draws = games.count(game => game.scored == game.conceded)
  bar = "[aria-label='Against Fennick']"
  expect tab.attribute(css(bar), "data-tip")
    == "Against Fennick: won {wins}, drew {draws}, lost {20 - wins - draws}"
  expect tab.texts(css("{bar} .share")) == ["{5 * wins}%"]
  for (part, count) in [("win", Int(wins)), ("draw", Int(draws)), ("defeat", 20 - wins - draws)] {
    expect tab.attribute(css("{bar} .{part}"), "style") == "flex-grow: {count};"
  }

  expect tab.texts(css("[aria-label='Against Corvale'] .share")) == ["–"]
}

test "a team's bar follows the other charts" {
  tab = open_tab("/?team=corvale&opponent=harrowby&venue=home&from=2000&to=2009")
  wins = all_games().count(game => {
    game.team == :fennick
      and game.opponent == :harrowby
      and game.is_home
      and 2000 <= game.season <= 2009
      and game.scored > game.conceded
  })

  expect tab.texts(css(".team-bars [aria-label=Fennick] .share")) == ["{10 * wins}%"]
}
