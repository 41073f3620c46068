import test_tabs { css, open_tab, wait }
import ./calendar { next_fixtures }
import ./fact_checker { check_line_in_play, check_sentence, hedges_heard }
import ./history { all_games }
import ./match_search { search_match }
import ./matchday { Match, Score }
import ./rarity { Odds }
import ./reading { lines_listed, match_address }
import ./scope { Seasons, Selection }
import ./search { search }
import ./sentences { say }

with test_tabs

test "the page opens with true things to say about the whole league" {
  tab = open_tab("/")
  all = all_games()
  sentences = lines_listed(tab)
  expect sentences.size == 25
  for text in sentences { check_sentence(text, all) }
  expect sentences[0].starts_with(
    "Dunmarrow have gone without a win in their last 31 matches against Lythmoor"
  )
  expect tab.texts(css(".chosen .rank")) == ["1"]
}

test "each tab lists its own kind of fact" {
  tab = open_tab("/?team=corvale")
  for (label, kind) in [("Streaks", "Streak"), ("Records", "Record"), ("Firsts", "First since")] {
    tab.click(label)
    kinds = tab.texts(css(".kind"))
    expect not kinds.is_empty() and kinds.all(it => it == kind)
    expect lines_listed(tab).all(text => text.starts_with("Corvale"))
  }
}

test "a fact's tags agree with its sentence" {
  tab = open_tab(each("/?team=elmsworth", "/?team=harrowby"))
  for i, text in lines_listed(tab) {
    hedges = Int(tab.count(css("#fact-{i + 1} .hedge")))
    expect tab.texts(css("#fact-{i + 1} .hedges"))
      == [if hedges == 0 { "No hedging" } else { hedges.with_noun("hedge", "hedges") }]
    is_record = text.contains(" on record") and not text.contains("first time")
    label = if text.contains("joint-") {
      "Equals record"
    } else if text.contains(", though ") {
      "Longest known"
    } else {
      "Outright record"
    }

    expect tab.texts(css("#fact-{i + 1} .record")) == (if is_record { [label] } else { [] })
  }
}

test "a selection with no matches says so, and offers a way out" {
  tab = open_tab("/?team=corvale&opponent=fennick&venue=saltings")
  expect tab.is_visible("No match fits this selection.")
  tab.click("Search the whole league")
  expect tab.count(css(".fact")) == 25
}

test "the best of a span isn't labeled as the club's record" {
  tab = open_tab("/?team=elmsworth&from=2000&to=2010")
  labels = tab.texts(css(".record"))
  expect labels.has("Unmatched in this span") and labels.has("Joint top in this span")
  expect not labels.any(label => label.contains("record"))
}

test "on a phone the page fits, and choosing a sentence brings its evidence into view" {
  tab = open_tab("/")
  tab.resize(390, 800)
  expect not tab.overflows_horizontally(css("html"))
  tab.click(css("#fact-2"))
  wait(1s)
  wall = tab.bounding_box(css(".wall"))
  expect wall.y >= 0.0 and wall.y + wall.height <= 800.0
}

test "clicking about at random never breaks the page" {
  set_time_limit(120s)
  open_tab("/").run_random_steps(40)
}

test "the rarity meter is full for a 31-match run, and lowest for an old record" {
  tab = open_tab("/")
  expect tab.count(css("#fact-1 .rarity .on")) == 5
  tab.visit("/?team=brackwater&venue=kiln_street")
  at = lines_listed(tab).find_where(text => text.contains("is still"))
    else panic("an old record is listed")
  expect tab.count(css("#fact-{at + 1} .rarity .on")) == 1
}

// The proofs stop at `shortlist`, so this checks that the page shows what it gives.
test "the page lists the best 25 facts for the selection in its address, in order" {
  all = all_games()
  ranking = search(all, Odds(all), Selection {
    opponent: :fennick,
    venue: :away,
    seasons: Seasons { from: 1995, to: 2020 },
  })

  tab = open_tab("/?opponent=fennick&venue=away&from=1995&to=2020")
  expect lines_listed(tab) == ranking.shortlist(none, 25).map(say)
  tab.click("Firsts")
  expect lines_listed(tab) == ranking.shortlist(:first, 25).map(say)
}

test "and for the match in its address, with every hedge underlined" {
  set_time_limit(120s)
  finished = all_games()
  tab = open_tab("/")
  for fixture in next_fixtures() {
    open = Match { fixture, stage: :in_play(Score { home: 3, away: 1 }) }
    all = open.added_to(finished)
    ranking = search_match(all, Odds(finished), fixture)
    tab.visit(match_address(fixture.home, open.stage))
    lines = lines_listed(tab)
    expect lines.size >= 5 and lines == ranking.shortlist(none, 25).map(say)
    expect tab.count(css(".fact .hedge")) == lines.sum(line => hedges_heard(line))
    for line in lines { check_line_in_play(line, all) }
    tab.click("Streaks")
    expect lines_listed(tab) == ranking.shortlist(:streak, 25).map(say)
    tab.click("All")
  }
}

test "the chosen sentence stays while it's listed, and otherwise the best stands in" {
  tab = open_tab("/")
  tab.click(css("#fact-5"))
  streak = tab.texts(css("blockquote"))
  tab.click("Streaks")
  expect tab.texts(css(".chosen .rank")) == ["2"] and tab.texts(css("blockquote")) == streak
  tab.click("Records")
  expect tab.texts(css("blockquote")) == tab.texts(css("#fact-1 .sentence"))
}

test "a new selection starts from its best sentence, even if the chosen one is still listed" {
  tab = open_tab("/")
  tab.click(css("#fact-5"))
  chosen = tab.texts(css("blockquote"))[0]
  tab.click("Dunmarrow")
  expect lines_listed(tab)[1..].has(chosen)
  expect tab.texts(css(".chosen .rank")) == ["1"]
}

test "every hedge that's heard is underlined, and each sentence is tagged with its own kind" {
  tab = open_tab("/?team=brackwater&from=2026")
  sentences = lines_listed(tab)
  expect sentences.any(text => text.contains("at least"))
    and sentences.any(text => text.contains("joint-"))
  for i, text in sentences {
    expect tab.count(css("#fact-{i + 1} .hedge")) == hedges_heard(text)
  }

  kinds = sentences.map(kind_heard)
  expect tab.texts(css(".kind")) == kinds and Set.of(kinds).size == 3
}

fn kind_heard(text: Text) -> Text {
  if text.contains(" their last ") { return "Streak" }
  if text.contains(" the first time ") { "First since" } else { "Record" }
}

test "a kind with nothing to say isn't mistaken for a selection with no matches" {
  tab = open_tab("/?team=brackwater&opponent=glasshaven&from=2024")
  tab.click("Firsts")
  expect tab.is_visible("Nothing here is rare enough to be worth saying.")
  tab.click("Show every kind")
  expect tab.count(css(".fact")) > 0
}
