import test_tabs { BrowserTab, css, open_tab }
import ./matchday { Score }
import ./reading { choose_line, chosen_tags, lines_listed, match_address, scoreboard_words }

with test_tabs

// Whether each can be pressed: the home side's minus and plus, and then the visitors'.
fn buttons_on(tab: BrowserTab) -> List<Bool> {
  ["Corvale", "Kestrel Bay"].flat_map(club => [
    not tab.is_disabled("Take back a goal for {club}"),
    not tab.is_disabled("Add a goal for {club}"),
  ])
}

test "the buttons keep the score, but only in play" {
  tab = open_tab("/")
  tab.click("Corvale v Kestrel Bay")
  expect buttons_on(tab) == [false, false, false, false]
  tab.click("Kick off")
  expect scoreboard_words(tab) == "In play, 0–0" and buttons_on(tab) == [false, true, false, true]
  for club in ["Corvale", "Kestrel Bay", "Kestrel Bay", "Corvale", "Kestrel Bay"] {
    tab.click("Add a goal for {club}")
  }

  tab.click("Take back a goal for Corvale")
  tab.click("Take back a goal for Kestrel Bay")
  tab.click("Full time")
  expect scoreboard_words(tab) == "Full time, 1–2" and not buttons_on(tab).has(true)
  tab.click("Resume")
  expect scoreboard_words(tab) == "In play, 1–2" and not buttons_on(tab).has(false)
  tab.visit(match_address(:corvale, :in_play(Score { home: 30 })))
  expect buttons_on(tab) == [true, false, false, true]
}

test "a reload keeps the match, and Back undoes one step of it at a time" {
  tab = open_tab("/")
  goal = "Add a goal for Corvale"
  for step in ["Corvale v Kestrel Bay", "Kick off", goal, goal, "Full time"] { tab.click(step) }
  tab.reload()
  for words in [
    "Full time, 2–0", "In play, 2–0", "In play, 1–0", "In play, 0–0", "Before kick-off, v",
  ] {
    expect scoreboard_words(tab) == words
    tab.back()
  }

  expect scoreboard_words(tab) == ""
}

test "a nonsensical score in the address opens the match before kick-off" {
  tab = open_tab(match_address(:corvale, :in_play(Score { home: 30 })).replace("30-0", "31-0"))
  expect scoreboard_words(tab) == "Before kick-off, v"
}

test "a margin in play equals the record if it stays, and a goal later breaks it" {
  tab = open_tab(match_address(:glasshaven, :in_play(Score { home: 7 })))
  choose_line(
    tab,
    "If it stays 7–0, this will be Elmsworth’s joint-biggest margin of defeat on record.",
  )
  expect chosen_tags(tab) == ["2 hedges", "Equals record, if it stays"]
  expect tab.texts(css(".chosen .hedge")) == ["If it stays 7–0", "joint-"]
  tab.click("Add a goal for Glasshaven")
  expect tab.texts(css(".chosen .sentence"))
    == ["If it stays 8–0, this will be Elmsworth’s biggest margin of defeat on record."]
  expect chosen_tags(tab) == ["1 hedge", "Outright record, if it stays"]
}

test "a settled first has no hedge, and one that ties is told from the home side alone" {
  tab = open_tab(match_address(:inchbarrow, :in_play(Score { away: 3 })))
  choose_line(
    tab,
    "This is the first time Dunmarrow have scored three or more since 29 August 2026, ending a run of 14 matches without scoring three.",
  )
  expect chosen_tags(tab) == ["No hedging"]
  choose_line(
    tab,
    "If it stays 0–3, this will be the first time Inchbarrow have lost against Dunmarrow since 17 February 2018, ending a run of 17 such matches unbeaten.",
  )
  expect chosen_tags(tab) == ["2 hedges"]
  expect not lines_listed(tab).any(line => line.contains("Dunmarrow have won against Inchbarrow"))
}

test "a record in play can be in doubt too" {
  tab = open_tab(match_address(:corvale, :in_play(Score { home: 1 })))
  choose_line(
    tab,
    "If it stays 1–0, Corvale will have gone unbeaten in their last 10 matches at home against Kestrel Bay, their longest such run on record, though the data opens with a run of at least 9.",
  )
  expect chosen_tags(tab) == ["4 hedges", "Longest known, if it stays"]
}

fn bottom_of(tab: BrowserTab, target: Str) -> F64 {
  box = tab.bounding_box(css(target))
  box.y + box.height
}

// No match has a longer pair of best lines than Mirefield's firsts at this score.
test "at 1280 by 720, the scoreboard and the best two lines show without scrolling" {
  score = Score { home: 30, away: 10 }
  tab = open_tab(match_address(:mirefield, :full_time(score)))
  tab.resize(1280, 720)
  for step in ["Firsts", "Resume", "All"] {
    tab.click(step)
    expect tab.bounding_box(css("h1")).y >= 0.0
    expect bottom_of(tab, ".scoreboard") <= 720.0 and bottom_of(tab, "#fact-2") <= 720.0
  }
}

test "at any width, the scoreboard fits and leaves room for the evidence" {
  set_time_limit(120s)
  tab = open_tab(match_address(:inchbarrow, :in_play(Score { home: 30, away: 30 })))
  for width in [320, 390, 800, 801, 1024, 1101, 1280, 1920] {
    tab.resize(width, 720)
    expect not tab.overflows_horizontally(css("html"))
    expect not tab.overflows_horizontally(css(".scoreboard"))
    expect bottom_of(tab, ".scoreboard") <= tab.bounding_box(css("blockquote")).y
    expect bottom_of(tab, ".listing") <= bottom_of(tab, ".evidence")
  }
}
