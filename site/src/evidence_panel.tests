import test_tabs { BrowserTab, css, open_tab }
import ./fact_checker { games_described }
import ./history { all_games }
import ./matchday { Score }
import ./reading {
  choose_line, chosen_tags, dates_listed, group_names, lines_listed, match_address,
}

with test_tabs

test "the table lists exactly the games that the sentence counts, newest first" {
  tab = open_tab("/?team=brackwater&opponent=glasshaven")
  text = tab.texts(css("blockquote"))[0]
  expect text.starts_with("Brackwater have lost their last 10 matches against Glasshaven")
  games = games_described(text, all_games()).reversed()
  expect tab.count(css("tbody td:nth-child(1):not([colspan])")) == 10
  for i, game in games[..10] {
    expect tab.texts(css("tbody td"))[6 * i..6 * i + 6] == [
      "{10 - i}",
      short_date(game.date),
      "L {game.scored}–{game.conceded}",
      "Glasshaven",
      "{game.ground.title} ({if game.ground == :saltings { "H" } else { "A" }})",
      Int(game.crowd else panic("a past crowd is known")).with_commas(),
    ]
  }

  tab.click("Just before 1 match")
  expect tab.texts(css("tbody td:nth-child(2)")) == [short_date(games[10].date)]
}

test "choosing another sentence shows its evidence, starting from its proof" {
  tab = open_tab("/")
  tab.click("Just before 1 match")
  tab.click(css("#fact-5"))
  expect tab.texts(css("blockquote")) == tab.texts(css("#fact-5 .sentence"))
  expect tab.texts(css(".evidence [aria-selected=true]")) == ["The run 21 matches"]
}

test "each group has a tab that gives its size and its color, and lists its own matches" {
  tab = open_tab("/")
  tab.click(css("#fact-4"))
  text = tab.texts(css("blockquote"))[0]
  expect text.ends_with("avoided defeat since 24 October 2026, ending a run of 7 defeats.")
  games = games_described(text, all_games())
  last = games.size - 1
  (equal, longer) = (end_of_last_defeats(games[..last - 7], 7), end_of_last_defeats(games, 8))
  groups = [
    ("The gap 7 matches", "proof", last - 7, last),
    ("The match 1 match", "ending", last, last + 1),
    ("The last time 1 match", "before", last - 8, last - 7),
    ("Last equal gap 7 matches", "equal", equal - 7, equal),
    ("Last longer gap 8 matches", "better", longer - 8, longer),
  ]

  expect tab.count(css(".evidence [role=tab]")) == groups.size
  for (label, role, from, to) in groups {
    tab.click(label)
    expect tab.count(css(".evidence [aria-selected=true] .lit-{role}")) == 1
    expect dates_listed(tab) == games[from..to].map(game => short_date(game.date))
  }
}

fn end_of_last_defeats(games: [Game], count: Int) -> Int {
  for end in reverse count..=games.size {
    if games[end - count..end].all(game => game.scored < game.conceded) { return end }
  }

  panic("there's no such run")
}

test "a run that's longer than the panel is listed to its first match" {
  tab = open_tab("/")
  tab.click(css("#fact-2"))
  text = tab.texts(css("blockquote"))[0]
  expect text.ends_with("ending a run of 36 such scoring matches.")
  games = games_described(text, all_games())
  gap = games[games.size - 37..games.size - 1]
  expect dates_listed(tab) == gap.map(game => short_date(game.date))
}

test "a run from the start of a span is at least that long, in the sentence and on its tab" {
  tab = open_tab("/?team=brackwater&opponent=glasshaven&from=2024")
  text = tab.texts(css("blockquote"))[0]
  expect games_described(text, all_games()).size == 6
  expect text.contains("lost at least their last 6 matches")
  expect tab.texts(css(".evidence [role=tab]")) == ["The run at least 6 matches"]
}

test "a row has its match's date, and a letter and a color for its result" {
  tab = open_tab("/")
  for rank in [1, 23] {
    tab.click(css("#fact-{rank}"))
    games = games_described(tab.texts(css("blockquote"))[0], all_games()).reversed()
    listed = games[..tab.count(css("tbody td:nth-child(2)"))]
    results = listed.map(game => {
      letter = if game.scored == game.conceded {
        "D"
      } else if game.scored > game.conceded {
        "W"
      } else {
        "L"
      }

      "{letter} {game.scored}–{game.conceded}"
    })

    expect results.any(result => result.starts_with("D"))
    expect tab.texts(css("tbody td:nth-child(3)")) == results
    expect tab.texts(css("tbody .win")) == results.filter(result => result.starts_with("W"))
    expect tab.texts(css("tbody .defeat")) == results.filter(result => result.starts_with("L"))
  }

  expect dates_listed(tab).last() == "2 Jan 2027"
}

// How many of the table's rows can be read whole inside the panel.
fn rows_in_sight(tab: BrowserTab) -> Int {
  panel = tab.bounding_box(css(".evidence"))
  tab.bounding_boxes(css("tbody td:nth-child(2)"))
    .count(row => row.y + row.height <= panel.y + panel.height)
}

test "a long sentence leaves room for its matches on a tablet" {
  tab = open_tab("/?opponent=kestrel_bay&venue=away&from=1999&to=2020")
  tab.resize(1024, 768)
  tab.click("Firsts")
  expect tab.texts(css("blockquote"))[0].ends_with("a run of 10 such matches without a draw.")
  expect rows_in_sight(tab) >= 3
}

// No sentence is much longer than this one, which has every sort of hedge that a first can have.
test "at any size of window, the longest sentence is shown whole with its wall and some matches" {
  set_time_limit(120s)
  tab = open_tab("/?team=harrowby&opponent=mirefield&venue=sedge_meadow&from=1999&to=2009")
  at = lines_listed(tab).find_where(text => text.size >= 250)
    else panic("a long sentence is listed")
  tab.click(css("#fact-{at + 1}"))
  for width in [320, 390, 800, 801, 844, 1024, 1101, 1366, 1920] {
    for height in [390, 768, 1080] {
      tab.resize(width, height)
      (panel, quote) = (tab.bounding_box(css(".evidence")), tab.bounding_box(css("blockquote")))
      expect panel.y <= quote.y and quote.y + quote.height <= tab.bounding_box(css(".wall")).y
      expect rows_in_sight(tab) >= 3
    }
  }
}

fn top_row(tab: BrowserTab) -> List<Text> { tab.texts(css("tbody td"))[..6] }

test "from kick-off the match is in the table, with no crowd, and in play until full time" {
  tab = open_tab(match_address(:glasshaven, :before_kick_off))
  tab.click("Kick off")
  expect lines_listed(tab)[0]
    == "If it stays 0–0, this will be the first time Glasshaven have failed to win since 7 November 2026, ending a run of 6 wins."
  expect chosen_tags(tab) == ["1 hedge"] and group_names(tab)[0] == "The gap 6 matches"
  expect not lines_listed(tab).any(line => line.contains("attended"))
  tab.click("The match 1 match")
  expect top_row(tab) == ["1", "16 Jan 2027", "In play 0–0", "Elmsworth", "Lantern Field (H)", ""]
  expect not tab.overflows_horizontally(css("tbody td:nth-child(3)"))
  tab.click("Full time")
  expect top_row(tab) == ["1", "16 Jan 2027", "D 0–0", "Elmsworth", "Lantern Field (H)", ""]
}

test "the match's result has the color of one in play until full time, and then that of a win" {
  tab = open_tab(match_address(:glasshaven, :in_play(Score { home: 1 })))
  choose_line(
    tab,
    "If it stays 1–0, Glasshaven will have won their last 7 matches, their joint-longest such run since 21 December 2013.",
  )
  results = tab.texts(css("tbody td:nth-child(3)"))
  expect results.size == 7 and results[0] == "In play 1–0"
  expect tab.texts(css("tbody .in-play")) == ["In play 1–0"]
  expect tab.texts(css("tbody .win")) == results[1..]
  tab.click("Full time")
  expect tab.texts(css("tbody .win")) == ["W 1–0"] + results[1..]
  expect tab.count(css("tbody .in-play")) == 0
}

test "when a goal takes away the group that's open, the table goes back to the proof" {
  tab = open_tab(match_address(:glasshaven, :in_play(Score { home: 7 })))
  choose_line(
    tab,
    "If it stays 7–0, this will be Elmsworth’s joint-biggest margin of defeat on record.",
  )
  tab.click("Last to equal it 1 match")
  expect dates_listed(tab) == ["13 Jan 2007"]
  tab.press("h")
  expect tab.texts(css(".evidence [aria-selected=true]")) == ["The match 1 match"]
  expect top_row(tab) == ["1", "16 Jan 2027", "In play 0–8", "Glasshaven", "Lantern Field (A)", ""]
}
