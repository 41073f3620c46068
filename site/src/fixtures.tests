import test_tabs { BrowserTab, css, open_tab, role, wait }
import ./matchday { Score, Stage }
import ./reading { choose_line, chosen_tags, lines_listed, match_address, scoreboard_words }

with test_tabs

test "a fixture replaces the selection with its head-to-head" {
  tab = open_tab("/?venue=saltings&from=1990&to=1995")
  fixture = next_fixtures()[0]
  name = "{fixture.home.title} v {fixture.away.title}"
  tab.click(name)
  expect tab.texts(css(".picked")) == ["{fixture.home.title}", "{fixture.away.title}"]
  tab.click(name)
  expect tab.count(css(".picked")) == 0
}

fn notice(tab: BrowserTab) -> List<Text> { tab.texts(css(".left-out-match")) }

test "before kick-off, a match has both clubs' lines as they're playing, and no old record" {
  tab = open_tab("/")
  tab.click("Glasshaven v Elmsworth")
  lines = lines_listed(tab)
  expect scoreboard_words(tab) == "Before kick-off, v"
  expect lines[0]
    == "Glasshaven have won their last 6 matches, their longest such run since 1 November 2014."
  choose_line(
    tab,
    "Elmsworth have lost their last 10 matches away from home, their joint-longest such run since 30 December 1989.",
  )
  expect chosen_tags(tab) == ["2 hedges"]
  expect not lines.any(line => line.contains("is still") or line.contains("longest run of"))
  expect not lines.any(line => line.starts_with("Glasshaven") and line.contains("away from home"))
}

test "the same two clubs picked in the charts are an ordinary search, until the match is opened" {
  tab = open_tab("/?team=glasshaven&opponent=elmsworth")
  expect scoreboard_words(tab) == "" and lines_listed(tab).any(line => line.contains("is still"))
  expect tab.attribute("Glasshaven v Elmsworth", "aria-pressed") == "false"
  tab.click("Glasshaven v Elmsworth")
  expect tab.attribute("Glasshaven v Elmsworth", "aria-pressed") == "true"

  // This one is already selected, so it changes nothing.
  tab.click("Anywhere")
  expect scoreboard_words(tab) == "Before kick-off, v"
  tab.click("At home")
  expect scoreboard_words(tab) == "" and notice(tab).is_empty()
  tab.click("Anywhere")
  expect scoreboard_words(tab) == ""
}

test "a match is kept through an ordinary search and a reload, and its button reopens it" {
  tab = open_tab(match_address(:aldermouth, :in_play(Score { home: 1 })))
  run = "won their last 7 matches against Fennick, their longest such run on record."
  choose_line(tab, "If it stays 1–0, Aldermouth will have {run}")
  tab.press("p")
  tab.press("c")
  expect tab.copied() == "If it stays 1–0, Aldermouth will have {run}"
  tab.click("Full time")
  expect tab.texts(css("blockquote")) == ["Aldermouth have {run}"]
  expect chosen_tags(tab) == ["1 hedge", "Outright record"] and notice(tab).is_empty()
  tab.click("Cue sheet")
  expect tab.texts(css(".cue")) == ["Aldermouth have {run}"]
  tab.click("Close")

  tab.click("Clear opponent")
  expect lines_listed(tab).any(line => line.contains("their last 6 matches against Fennick"))
  expect notice(tab) == ["This search leaves this match out: Aldermouth 1–0 Fennick (full time)."]
  tab.reload()
  expect tab.texts(css(".fixture .score")) == ["1–0"] and scoreboard_words(tab) == ""
  tab.click("Aldermouth 1–0 Fennick")
  expect scoreboard_words(tab) == "Full time, 1–0"
    and lines_listed(tab).has("Aldermouth have {run}")
}

test "pressing the button again leaves the match going, and opening another drops it" {
  tab = open_tab(match_address(:corvale, :in_play(Score { away: 2 })))
  tab.click("Corvale 0–2 Kestrel Bay")
  expect notice(tab) == ["This search leaves this match out: Corvale 0–2 Kestrel Bay (in play)."]
  expect scoreboard_words(tab) == "" and tab.count(css(".picked")) == 0
  for step in ["Harrowby v Lythmoor", "Drop it"] { tab.click(step) }
  expect scoreboard_words(tab) == "Before kick-off, v" and tab.count(css(".fixture .score")) == 0
  tab.click("Corvale v Kestrel Bay")
  expect scoreboard_words(tab) == "Before kick-off, v"
  tab.back()
  tab.back()
  expect tab.texts(css(".fixture .score")) == ["0–2"]
}

// The figures in the four charts are in their text, their tips and the lengths of their bars.
fn charts_drawn(tab: BrowserTab) -> List<Text> {
  latest = ".seasons > :last-child"
  tips = [
    ".team-bars [aria-pressed=true]",
    ".opponent-bars [aria-label='Against Fennick']",
    ".marker[aria-label='Beacon Park']",
    latest,
  ].map(target => tab.attribute(css(target), "data-tip") else panic("{target} has a tip"))
  tab.texts(css(".chart")) + tips
}

test "the score changes no chart, and no line of the ordinary search" {
  set_time_limit(120s)
  score = Score { away: 9 }
  followed =
    open_tab(match_address(:aldermouth, each(Stage.in_play(score), Stage.full_time(score))))
  plain = open_tab("/?team=aldermouth&opponent=fennick", browser: "other")
  expect charts_drawn(followed) == charts_drawn(plain)
  for step in ["Clear opponent", "Against Fennick", "Fennick"] {
    for tab in [followed, plain] { tab.click(step) }
    expect charts_drawn(followed) == charts_drawn(plain) and notice(followed).size == 1
    expect followed.texts(css(".fact, .evidence")) == plain.texts(css(".fact, .evidence"))
  }
}

const two_nil = Score { home: 2 }

fn question(tab: BrowserTab) -> List<Text> { tab.texts(css("dialog h2")) }

test "another fixture asks before it drops a score, and Enter or Escape keeps the match" {
  set_time_limit(120s)
  tab = open_tab(match_address(:glasshaven, each(Stage.in_play(two_nil), Stage.full_time(two_nil))))
  for is_open in [true, false] {
    if not is_open { tab.press("x") }
    (address, board) = (tab.address(), scoreboard_words(tab))
    for key in ["enter", "escape"] {
      // The button's tooltip is up by then, and mustn't take the Escape.
      tab.hover(role(:button, "Harrowby v Lythmoor"))
      wait(1s)
      tab.click(role(:button, "Harrowby v Lythmoor"))
      wait(1s)
      expect question(tab) == ["Drop Glasshaven 2–0 Elmsworth?"] and tab.is_focused("Keep it")
      tab.press(key)
      expect question(tab).is_empty() and tab.address() == address
      expect scoreboard_words(tab) == board and tab.texts(css(".fixture .score")) == ["2–0"]
    }
  }
}

test "dropping a match opens the other fixture in one step, and nothing else asks" {
  tab = open_tab(match_address(:glasshaven, :in_play(two_nil)))
  for step in ["Harrowby v Lythmoor", "Drop it"] { tab.click(step) }
  expect scoreboard_words(tab) == "Before kick-off, v" and question(tab).is_empty()
  expect tab.texts(css(".picked")) == ["Harrowby", "Lythmoor"]
  tab.back()
  expect scoreboard_words(tab) == "In play, 2–0"
  for _ in 0..2 { tab.click("Glasshaven 2–0 Elmsworth") }
  expect scoreboard_words(tab) == "In play, 2–0" and question(tab).is_empty()
  tab.visit(match_address(:harrowby, :before_kick_off))
  tab.click("Corvale v Kestrel Bay")
  expect tab.texts(css(".picked")) == ["Corvale", "Kestrel Bay"] and question(tab).is_empty()
}

// This goes by the Tab key, so it also tries any control that's added later.
test "no one press of a control outside the scoreboard loses the score" {
  set_time_limit(120s)
  stage = each(Stage.in_play(two_nil), Stage.full_time(two_nil))
  tab = open_tab(match_address(:aldermouth, stage))
  tab.click("Firsts")
  tab.focus(css(".fixture:first-of-type"))
  var presses = 0
  while tab.count(css(".booth :focus")) > 0 {
    if tab.count(css(".scoreboard :focus")) == 0 { tab.press("enter") }
    if tab.count(css("dialog")) > 0 { tab.press("escape") }
    expect tab.address().contains("&match=aldermouth&stage={stage.name}&score=2-0&")
    tab.press("tab")
    presses += 1
  }

  expect presses >= 30
}
