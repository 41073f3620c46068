import json
import random
import test_tabs { BrowserTab, css, open_tab, wait }
import ./history { all_games, next_fixtures }
import ./matchday { Score }
import ./pins { Pin }
import ./rarity { Odds }
import ./search { search_match }
import ./reading {
  lines_cued, lines_listed, lines_pressed, match_address, press_pin, scoreboard_words,
}

with test_tabs

test "pinned lines outlast the selection and a reload, and are copied in order" {
  tab = open_tab("/")
  sentences = lines_listed(tab)
  tab.click("Pin fact 3")
  tab.click("Pin fact 1")
  tab.click("Corvale")
  tab.reload()
  expect tab.texts(css(".cue-count")) == ["2"]
  tab.click("Cue sheet")
  expect tab.texts(css(".cue")) == [sentences[2], sentences[0]]
  tab.click("Copy all")
  expect tab.copied() == "{sentences[2]}\n{sentences[0]}"
  tab.click("Remove: {sentences[2]}")
  expect tab.texts(css(".cue")) == [sentences[0]]
}

test "pinning twice takes a line off, and an empty sheet says what it's for" {
  tab = open_tab("/")
  tab.click("Pin fact 2")
  expect tab.attribute("Pin fact 2", "aria-pressed") == "true"
  tab.click("Pin fact 2")
  tab.click("Cue sheet")
  expect tab.is_visible("Pin a sentence, and it will wait here until it’s needed.")
  expect tab.is_disabled("Copy all")
}

test "two tabs share one sheet" {
  (one, other) = (open_tab("/"), open_tab("/?team=corvale"))
  one.click("Pin fact 1")
  other.click("Pin fact 1")
  expect one.texts(css(".cue-count")) == ["2"] and other.texts(css(".cue-count")) == ["2"]
}

test "lines can be dragged into a running order" {
  tab = open_tab("/")
  sentences = lines_listed(tab)
  for control in ["Pin fact 1", "Pin fact 2", "Cue sheet"] { tab.click(control) }
  wait(1s)
  tab.drag(css(".lines li:first-of-type .cue"), css(".lines li:last-of-type .cue"))
  wait(1s)
  expect tab.texts(css(".cue")) == [sentences[1], sentences[0]]
}

test "a line that's pinned or copied keeps every hedge" {
  tab = open_tab("/?team=dunmarrow&opponent=lythmoor&from=2020")
  sentences = lines_listed(tab)
  for hedge in ["Counting from ", " against ", "at least ", "joint-"] {
    expect sentences.any(text => text.contains(hedge))
  }

  for i, text in sentences {
    tab.press("c")
    expect tab.copied() == text

    // The key and the button agree about the line, or the second wouldn't take it off.
    tab.press("p")
    tab.click("Pin fact {i + 1}")
    expect tab.texts(css(".cue-count")) == ["{i}"]
    tab.click("Pin fact {i + 1}")
    tab.press("j")
  }

  tab.click("Cue sheet")
  expect tab.texts(css(".cue")) == sentences
}

// Saves these lines as another tab would while this one is frozen, and so doesn't hear of it.
fn save_unheard(tab: BrowserTab, lines: [Text]) {
  tab.hide()
  tab.store(:local, "cue-sheet", json.encode(Cues { lines }), is_heard: false)
  tab.show()
}

test "pinning a line that another tab has pinned doesn't take it off" {
  tab = open_tab("/")
  line = tab.texts(css("#fact-1 .sentence"))[0]
  save_unheard(tab, [line])
  expect tab.attribute("Pin fact 1", "aria-pressed") == "false"
  tab.click("Pin fact 1")
  expect tab.texts(css(".cue-count")) == ["1"]
}

type Control = pin_button | pin_key | remove_button

test "a control does what it offers, whatever another tab has saved meanwhile" {
  set_time_limit(120s)
  control = each(Control.all)
  takes_off = control == :remove_button or each(false, true)
  is_saved = each(false, true)
  tab = open_tab("/?team=corvale")
  line = tab.texts(css("#fact-1 .sentence"))[0]
  if takes_off { tab.click("Pin fact 1") }
  if control == :remove_button { tab.click("Cue sheet") }
  saved: List<Text> = if is_saved { ["Above", line, "Below"] } else { ["Above", "Below"] }
  save_unheard(tab, saved)
  match control {
    :pin_button => tab.click("Pin fact 1")
    :pin_key => tab.press("p")
    :remove_button => tab.click("Remove: {line}")
  }

  if control != :remove_button { tab.click("Cue sheet") }
  expected: List<Text> = match (takes_off, is_saved) {
    (true, _) => ["Above", "Below"]
    (false, true) => ["Above", line, "Below"]
    (false, false) => ["Above", "Below", line]
  }

  expect tab.texts(css(".cue")) == expected
}

const away_run =
  "lost their last 11 matches away from home, their longest such run since 30 December 1989."

fn if_it_stays(score: Str) -> Text { "If it stays {score}, Elmsworth will have {away_run}" }

fn glasshaven_ahead_by(goals: u8) -> Text {
  match_address(:glasshaven, :in_play(Score { home: goals }))
}

test "a pinned line keeps up with the score and the whistle, and is still the same pin" {
  set_time_limit(120s)
  tab = open_tab(glasshaven_ahead_by(1))
  press_pin(tab, if_it_stays("1–0"))
  for (key, score) in [("h", "2–0"), ("a", "2–1"), ("shift+a", "2–0")] {
    tab.press(key)
    expect lines_cued(tab) == [if_it_stays(score)] and lines_pressed(tab) == [if_it_stays(score)]
  }

  tab.click("Full time")
  expect lines_cued(tab) == ["Elmsworth have {away_run}"] and lines_pressed(tab) == lines_cued(tab)
  tab.click("Resume")
  expect lines_cued(tab) == [if_it_stays("2–0")]
  press_pin(tab, if_it_stays("2–0"))
  expect lines_cued(tab).is_empty() and lines_pressed(tab).is_empty()
}

test "lines keep their running order through a goal, and are copied as they now read" {
  tab = open_tab(match_address(:inchbarrow, :in_play(Score { away: 3 })))
  drought = "since 29 August 2026, ending a run of 14 matches without scoring three."
  unbeaten =
    "lost against Dunmarrow since 17 February 2018, ending a run of 17 such matches unbeaten."
  settled = "This is the first time Dunmarrow have scored three or more {drought}"
  press_pin(tab, settled)
  press_pin(tab, "If it stays 0–3, this will be the first time Inchbarrow have {unbeaten}")
  tab.click("Cue sheet")
  wait(1s)
  tab.drag(css(".lines li:last-of-type .cue"), css(".lines li:first-of-type .cue"))
  wait(1s)
  tab.click("Close")
  tab.press("h")
  expect lines_cued(tab)
    == ["If it stays 1–3, this will be the first time Inchbarrow have {unbeaten}", settled]
  for step in ["Full time", "Cue sheet", "Copy all"] { tab.click(step) }
  expect tab.copied()
    == "Inchbarrow’s 1–3 defeat on 16 January 2027 was the first time they had {unbeaten}\n"
      + "Dunmarrow’s 3–1 win over Inchbarrow on 16 January 2027 was the first time they had "
      + "scored three or more {drought}"
}

test "a line keeps up after a reload, on another tab of the list, and through Back" {
  tab = open_tab(match_address(:aldermouth, :in_play(Score { home: 1 })))
  run = "Aldermouth will have won their last 7 matches against Fennick, their longest such run on record."
  press_pin(tab, "If it stays 1–0, {run}")
  tab.reload()
  tab.click("Firsts")
  tab.press("h")
  expect lines_cued(tab) == ["If it stays 2–0, {run}"]
  tab.back()
  expect lines_cued(tab) == ["If it stays 1–0, {run}"]
}

test "a line goes by the match behind an ordinary search, and stays once that's dropped" {
  tab = open_tab(match_address(:corvale, :in_play(Score { home: 1 })))
  first = "this will be the first time Corvale have kept a clean sheet since 3 October 2026, "
    + "ending a run of 10 matches without a clean sheet."
  press_pin(tab, "If it stays 1–0, {first}")
  for key in ["h", "x"] { tab.press(key) }
  expect lines_cued(tab) == ["If it stays 2–0, {first}"]
  for step in ["Harrowby v Lythmoor", "Drop it"] { tab.click(step) }
  tab.reload()
  expect lines_cued(tab) == ["If it stays 2–0, {first}"]
  tab.click("Kick off")
  expect lines_cued(tab) == ["If it stays 2–0, {first}"]

  // It's the same match if she returns to it.
  for step in ["Corvale v Kestrel Bay", "Drop it"] { tab.click(step) }
  expect lines_cued(tab) == ["If it stays 2–0, {first}"]
  tab.click("Kick off")
  expect lines_cued(tab) == ["If it stays 0–0, {first}"]
}

test "a line from before kick-off or from the ordinary search stays as it was saved" {
  tab = open_tab(match_address(:glasshaven, :before_kick_off))
  press_pin(tab, six_wins)
  tab.click("Kick off")
  tab.press("h")
  expect lines_cued(tab) == [six_wins] and lines_pressed(tab).is_empty()

  // The ordinary search has the same run, without this match. That's another line.
  press_pin(tab, if_it_stays("1–0"))
  tab.press("x")
  defeats = "Elmsworth have lost their last 10 matches away from home, "
    + "their joint-longest such run since 30 December 1989."
  for step in ["Elmsworth", "Away"] { tab.click(step) }
  expect lines_pressed(tab).is_empty()
  press_pin(tab, defeats)
  tab.click("Glasshaven 1–0 Elmsworth")
  tab.press("h")
  expect lines_cued(tab) == [six_wins, if_it_stays("2–0"), defeats]
}

test "an old sheet's lines stay as they were, even when a new line comes to read the same" {
  tab = open_tab(glasshaven_ahead_by(1))
  old_sheet = json.fill(`{"lines":[?,"Below"]}`, if_it_stays("1–0"))
  tab.store(:local, "cue-sheet", old_sheet)
  tab.reload()
  expect lines_pressed(tab) == [if_it_stays("1–0")]
  tab.press("h")
  expect lines_cued(tab) == [if_it_stays("1–0"), "Below"]
  expect tab.stored(:local, "cue-sheet") == old_sheet

  press_pin(tab, if_it_stays("2–0"))
  tab.press("shift+h")
  expect lines_cued(tab) == [if_it_stays("1–0"), "Below", if_it_stays("1–0")]
  press_pin(tab, if_it_stays("1–0"))
  expect lines_cued(tab) == [if_it_stays("1–0"), "Below"]
}

test "tabs at different scores each word the sheet by their own, and lose none of its lines" {
  (one, other) = (open_tab(glasshaven_ahead_by(1)), open_tab(glasshaven_ahead_by(4)))
  onlooker = open_tab("/")
  press_pin(one, if_it_stays("1–0"))
  one.press("h")
  expect lines_cued(onlooker) == [if_it_stays("2–0")]
  save_unheard(other, ["Above"])
  press_pin(one, if_it_stays("2–0"))
  other.press("h")
  expect lines_cued(one) == ["Above", if_it_stays("2–0")]
  expect lines_cued(other) == ["Above", if_it_stays("5–0")]
  for step in ["Harrowby v Lythmoor", "Drop it"] { one.click(step) }
  expect lines_cued(one) == ["Above", if_it_stays("2–0")]
}

test "a goal doesn't bring back a line that another tab took off" {
  tab = open_tab(glasshaven_ahead_by(1))
  press_pin(tab, if_it_stays("1–0"))
  save_unheard(tab, ["Another"])
  tab.press("h")
  expect lines_cued(tab) == ["Another"]
}

// Opens the cue sheet, and reads the lines that are marked as out of date.
fn lines_marked(tab: BrowserTab) -> List<Text> {
  tab.click("Cue sheet")
  lines = tab.texts(css(".out-of-date .cue"))
  expect tab.count(css("small", text: "Out of date: it doesn’t hold at the latest score."))
    == lines.size
  tab.click("Close")
  lines
}

test "a line that the score makes untrue keeps its last words, and is marked until it holds again" {
  set_time_limit(120s)
  tab = open_tab(glasshaven_ahead_by(1))
  press_pin(tab, if_it_stays("1–0"))
  for key in ["h", "a", "a"] { tab.press(key) }
  expect lines_marked(tab) == [if_it_stays("2–1")]
  tab.click("Full time")
  tab.reload()
  expect lines_marked(tab) == [if_it_stays("2–1")]
  for step in ["Cue sheet", "Copy all", "Close", "Resume"] { tab.click(step) }
  expect tab.copied() == "OUT OF DATE: {if_it_stays("2–1")}"
  tab.press("h")
  expect lines_marked(tab).is_empty() and lines_cued(tab) == [if_it_stays("3–2")]
  expect lines_pressed(tab) == [if_it_stays("3–2")]
}

test "a settled line is marked if its goal is taken back, even once the match is dropped" {
  tab = open_tab(glasshaven_ahead_by(1))
  line = "Glasshaven have now scored in their last 24 matches at home against Elmsworth, "
    + "their longest such run on record."
  press_pin(tab, line)
  tab.press("shift+h")
  for step in ["Harrowby v Lythmoor", "Drop it"] { tab.click(step) }
  expect lines_marked(tab) == [line]
  for step in ["Cue sheet", "Remove: {line}"] { tab.click(step) }
  expect tab.count(css(".cue")) == 0
}

// Opens the cue sheet, presses "Copy all", and gives the lines that were copied.
fn lines_copied(tab: BrowserTab) -> List<Text> {
  for step in ["Cue sheet", "Copy all", "Close"] { tab.click(step) }
  text = tab.copied() else panic("nothing was copied")
  text.lines().map(line => "{line}")
}

test "a marked line is copied in its place after a warning, until it holds again" {
  set_time_limit(120s)
  tab = open_tab(match_address(:inchbarrow, :in_play(Score { away: 3 })))
  three = "This is the first time Dunmarrow have scored three or more since 29 August 2026, "
    + "ending a run of 14 matches without scoring three."
  lost = "lost against Dunmarrow since 17 February 2018, ending a run of 17 such matches unbeaten."
  for step in ["Pin fact 1", "Pin fact 2"] { tab.click(step) }
  tab.press("shift+a")
  tab.click("Full time")
  expect lines_copied(tab) == [
    "OUT OF DATE: {three}",
    "Inchbarrow’s 0–2 defeat on 16 January 2027 was the first time they had {lost}",
  ]
  tab.click("Resume")
  tab.press("a")
  expect lines_copied(tab)
    == [three, "If it stays 0–3, this will be the first time Inchbarrow have {lost}"]
}

// Each fixture's three best lines from before kick-off, and its three best at 1–0.
fn pins_to_draw_from() -> List<Pin> {
  finished = all_games()
  odds = Odds(finished)
  next_fixtures().flat_map(fixture => {
    [Match { fixture }, Match { fixture, stage: :in_play(Score { home: 1 }) }].flat_map(open => {
      facts = search_match(open.added_to(finished), odds, fixture).shortlist(none, 3)
      facts.map(fact => pin_for(fact, open))
    })
  })
}

test "whatever is on the sheet, the copy warns of just the lines that it marks" {
  set_time_limit(120s)
  (finished, pool) = (all_games(), pins_to_draw_from())
  odds = Odds(finished)

  // This tab marks its own match's lines, and finds the others' marks saved.
  tab = open_tab(match_address(:glasshaven, :full_time(Score { away: 1 })))
  tab.click("Cue sheet")
  var rng = random.new(1), marked = 0, sound = 0
  for _ in 0..12 {
    var drawn = rng.sample(pool, Size(1 + rng.below(10)))
    for fixture in next_fixtures() {
      score = Score { home: u8(rng.below(3)), away: u8(rng.below(3)) }
      drawn = kept_up(drawn, Match { fixture, stage: :full_time(score) }, finished, odds)
    }

    tab.store(:local, "cue-sheet", json.encode(Cues(drawn)))
    tab.click("Copy all")
    var expected = List<Text>()
    for at, line in tab.texts(css(".cue")) {
      is_marked = tab.has_text(css(".lines li:nth-of-type({at + 1})"), "Out of date")
      expected.push(if is_marked { "OUT OF DATE: {line}" } else { line })
      if is_marked { marked += 1 } else { sound += 1 }
    }

    expect expected.size == drawn.size and tab.copied() == expected.join("\n")

    // The notice may be covering the button, and it stays for as long as the pointer is on it.
    tab.hover(css(".cues h2"))
    wait(6s)
  }

  expect marked >= 10 and sound >= 10
}

const six_wins =
  "Glasshaven have won their last 6 matches, their longest such run since 1 November 2014."

test "a line from before kick-off is marked at full time if it speaks in the present" {
  set_time_limit(120s)
  tab = open_tab(match_address(:glasshaven, :before_kick_off))
  past = "Elmsworth’s 2–0 win over Aldermouth on 2 January 2027 was the first time they had "
    + "avoided defeat since 21 November 2026, ending a run of 4 defeats."
  for line in [six_wins, past] { press_pin(tab, line) }
  tab.click("Kick off")
  tab.press("a")
  expect lines_marked(tab).is_empty()
  tab.click("Full time")
  expect lines_marked(tab) == [six_wins] and lines_copied(tab) == ["OUT OF DATE: {six_wins}", past]
  tab.click("Resume")
  expect lines_marked(tab).is_empty()

  // The run is now 7.
  for key in ["h", "h"] { tab.press(key) }
  tab.click("Full time")
  expect lines_marked(tab) == [six_wins] and lines_cued(tab) == [six_wins, past]

  // Another club's match neither sets a mark nor clears one.
  for step in ["Harrowby v Lythmoor", "Drop it", "Kick off", "Full time"] { tab.click(step) }
  tab.reload()
  expect lines_marked(tab) == [six_wins] and lines_cued(tab) == [six_wins, past]

  // If she returns to its own, the mark stays until kick-off.
  for step in ["Glasshaven v Elmsworth", "Drop it"] { tab.click(step) }
  expect lines_marked(tab) == [six_wins]
  tab.click("Kick off")
  expect lines_marked(tab).is_empty()
}

const biggest_win = "Elmsworth’s 4–0 win on 13 September 2008 is still their biggest margin of "
  + "victory against Glasshaven on record."

test "a record from the ordinary search is marked just when the match equals or beats it" {
  set_time_limit(120s)
  tab = open_tab("/?team=elmsworth&opponent=glasshaven")
  defeats = "Elmsworth’s longest run of defeats against Glasshaven on record is 9, "
    + "from 21 January 1995 to 20 February 1999."
  winless = "Elmsworth have gone without a win in their last 15 matches at home against Kestrel "
    + "Bay, their longest such run on record."
  for line in [biggest_win, defeats] { press_pin(tab, line) }
  for step in ["Clear opponent", "At home"] { tab.click(step) }
  press_pin(tab, winless)
  for step in ["Glasshaven v Elmsworth", "Kick off"] { tab.click(step) }
  for key in ["a", "a"] { tab.press(key) }
  for goals in 3..=5 {
    tab.press("a")
    tab.click("Full time")
    expect lines_marked(tab) == (if goals == 3 { [] } else { [biggest_win] })
    expect lines_cued(tab) == [biggest_win, defeats, winless]
    tab.click("Resume")
  }
}

test "a line that's pinned from the ordinary search after full time is saved with its mark" {
  tab = open_tab(match_address(:glasshaven, :full_time(Score { away: 4 })))
  tab.press("x")
  for step in ["Elmsworth", "Against Glasshaven"] { tab.click(step) }
  press_pin(tab, biggest_win)
  expect lines_marked(tab) == [biggest_win] and lines_pressed(tab) == [biggest_win]
  expect lines_marked(open_tab("/")) == [biggest_win]
}

test "a line that was saved with only its words is never marked" {
  tab = open_tab(match_address(:glasshaven, :in_play(Score { away: 1 })))
  old_sheet = json.fill(`{"lines":[?],"links":[null]}`, six_wins)
  tab.store(:local, "cue-sheet", old_sheet)
  tab.click("Full time")
  expect lines_copied(tab) == [six_wins] and tab.stored(:local, "cue-sheet") == old_sheet
}

// The clubs, score and stage that the open sheet shows.
fn match_shown(tab: BrowserTab) -> Text { tab.texts(css(".cues .followed > *")).join(", ") }

test "the goal keys work while the sheet is open, and it shows the score as its lines keep up" {
  set_time_limit(120s)
  tab = open_tab(glasshaven_ahead_by(1))
  press_pin(tab, if_it_stays("1–0"))
  tab.click("Cue sheet")
  tab.press("h")
  expect tab.texts(css(".cue")) == [if_it_stays("2–0")]
  expect match_shown(tab) == "Glasshaven 2–0 Elmsworth, In play"
  for key in ["a", "a"] { tab.press(key) }
  expect match_shown(tab) == "Glasshaven 2–2 Elmsworth, In play"
  expect tab.count(css(".out-of-date")) == 1
  tab.press("shift+a")
  expect tab.texts(css(".cue")) == [if_it_stays("2–1")] and tab.count(css(".out-of-date")) == 0
  tab.click("Close")
  expect scoreboard_words(tab) == "In play, 2–1"
  for step in ["Full time", "Cue sheet"] { tab.click(step) }
  tab.press("h")
  expect match_shown(tab) == "Glasshaven 2–1 Elmsworth, Full time"
}

test "the sheet shows a match behind an ordinary search, and none until one has kicked off" {
  tab = open_tab("/")
  steps: List<(List<Text>, Text)> = [
    ([], ""),
    (["Corvale v Kestrel Bay"], ""),
    (["Kick off", "Clear opponent"], "Corvale 0–0 Kestrel Bay, In play"),
  ]
  for (controls, shown) in steps {
    for control in controls + ["Cue sheet"] { tab.click(control) }
    expect match_shown(tab) == shown
    tab.click("Close")
  }
}

test "the score stays in view when a long sheet is scrolled" {
  tab = open_tab(match_address(:corvale, :in_play(Score { home: 30, away: 30 })))
  (width, height) = each((1280, 720), (320, 600))
  tab.resize(width, height)
  tab.store(:local, "cue-sheet", json.encode(Cues { lines: List.filled_by(40, i => "Line {i}") }))
  tab.click("Cue sheet")
  wait(1s)
  tab.scroll_by(css(".cues"), 0.0, 10_000.0)
  wait(1s)
  expect tab.bounding_box(css(".lines li:first-of-type")).y < 0.0
  box = tab.bounding_box(css(".cues .followed"))
  expect 0.0 <= box.y and box.y + box.height <= 120.0
  expect not tab.overflows_horizontally(css(".cues"))
}
