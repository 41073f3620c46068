import test_tabs { css, open_tab }
import ./matchday { Score }
import ./reading {
  choose_line, chosen_tags, dates_listed, group_names, lines_listed, match_address,
}

with test_tabs

test "a record is listed when the latest match equals it, however soon after the last time" {
  tab = open_tab("/?team=glasshaven&venue=saltings")
  choose_line(
    tab,
    "Glasshaven’s 4–1 win over Brackwater on 19 December 2026 was their joint-highest score at Saltings on record.",
  )
  expect chosen_tags(tab) == ["2 hedges", "Equals record"]
  tab.click("Last to equal it 1 match")
  expect dates_listed(tab) == ["4 Oct 2025"] and tab.texts(css("tbody .win")) == ["W 4–0"]
}

test "a run from a club's first match at a new ground is exact" {
  tab = open_tab("/?team=fennick&venue=lantern_field")
  choose_line(
    tab,
    "Fennick’s longest run of matches without a win at Lantern Field on record is 13, from 26 January 2002 to 18 January 2014.",
  )
  expect chosen_tags(tab) == ["1 hedge", "Outright record"]
  expect group_names(tab) == ["The run 13 matches"]
  choose_line(
    tab,
    "Fennick have gone without a win in their last 5 matches at Lantern Field, their joint-longest such run since 18 January 2014.",
  )
  expect group_names(tab).last() == "Last to better it 13 matches"
}

test "it's only at least that long if the seasons start after the ground's first" {
  run = "Fennick’s longest run of matches without a win at Lantern Field in that span is"
  tab = open_tab("/?team=fennick&venue=lantern_field&from=2001")
  choose_line(tab, "Counting from 2001/02, {run} 13, from 26 January 2002 to 18 January 2014.")
  expect chosen_tags(tab)[0] == "2 hedges" and group_names(tab) == ["The run 13 matches"]
  tab.visit("/?team=fennick&venue=lantern_field&from=2002")
  choose_line(
    tab,
    "Counting from 2002/03, {run} at least 12, from 1 March 2003 to 18 January 2014.",
  )
  expect chosen_tags(tab)[0] == "3 hedges" and group_names(tab) == ["The run at least 12 matches"]
}

test "the first season by itself isn't called the record" {
  tab = open_tab("/?team=corvale&from=1987&to=1987")
  expect lines_listed(tab).has(
    "Counting only 1987/88, Corvale’s 6–3 win over Mirefield on 27 February 1988 was their biggest margin of victory in that span."
  )
}

test "a streak at a closed ground is in the past, and says when the ground closed" {
  tab = open_tab("/?team=inchbarrow&venue=quayside")
  choose_line(
    tab,
    "Inchbarrow had kept clean sheets in their last 3 matches at Quayside when it closed in 2009, their longest such run on record.",
  )
  expect chosen_tags(tab) == ["1 hedge", "Outright record"]
  expect tab.texts(css(".chosen .hedge")) == ["at Quayside"]
  tab.visit("/?team=inchbarrow&venue=quayside&to=2008")
  lines = lines_listed(tab)
  expect lines.any(line => line.contains("their last 3 matches at Quayside, their"))
  expect not lines.any(line => line.contains("closed"))
}

test "a line that says when its ground closed names the opponent first" {
  tab = open_tab("/?team=glasshaven&opponent=fennick&venue=kiln_street")
  expect lines_listed(tab).has(
    "Glasshaven had won their last 9 matches against Fennick at Kiln Street when it closed in 2001, their longest such run on record."
  )
}

test "a streak is only the longest known if the data opens with a run that may have been longer" {
  tab = open_tab("/?team=mirefield&opponent=brackwater")
  doubt = "though the data opens with a run of at least 6"
  choose_line(
    tab,
    "Mirefield have gone unbeaten in their last 7 matches against Brackwater, their longest such run on record, {doubt}.",
  )
  expect chosen_tags(tab) == ["2 hedges", "Longest known"]
  expect tab.texts(css(".chosen .hedge")) == ["against Brackwater", doubt]
  tab.click("The opening run at least 6 matches")
  dates = dates_listed(tab)
  expect dates.size == 6 and dates[0] == "28 Nov 1987" and dates[5] == "17 Feb 1990"
  expect tab.count(css(".wall .lit-opening")) == 6
  for date in dates {
    expect tab.count(css(".wall .lit-opening[data-tip^='{date}:']")) == 1
  }
}

test "and so is an old record" {
  tab = open_tab("/?team=harrowby")
  tab.click("Records")
  choose_line(
    tab,
    "Harrowby’s longest run of matches unbeaten on record is 19, from 31 January 2015 to 26 December 2015, though the data opens with a run of at least 17.",
  )
  expect chosen_tags(tab) == ["1 hedge", "Longest known"]
}

test "an opening run of two casts no doubt on a record, and nor does any on a joint one" {
  tab = open_tab("/?team=aldermouth")
  choose_line(
    tab,
    "Aldermouth’s longest run of matches unbeaten on record is 18, from 7 December 2024 to 25 October 2025.",
  )
  expect chosen_tags(tab) == ["No hedging", "Outright record"]
  expect group_names(tab) == ["The run 18 matches", "Just before 1 match"]
  tab.visit("/?team=glasshaven&opponent=brackwater")
  choose_line(
    tab,
    "Glasshaven have gone unbeaten in their last 12 matches against Brackwater, their joint-longest such run on record.",
  )
  expect chosen_tags(tab) == ["2 hedges", "Equals record"]
  expect group_names(tab)
    == ["The run 12 matches", "Just before 1 match", "Last to equal it 12 matches"]
}

test "a record that's equaled doesn't hide one that's broken" {
  tab = open_tab(match_address(:glasshaven, :in_play(Score { away: 5 })))
  equaled = "If it stays 0–5, this will be Elmsworth’s joint-biggest margin of victory on record."
  broken = "If it stays 0–5, this will be Glasshaven’s biggest margin of defeat against Elmsworth on record."
  lines = lines_listed(tab)
  expect lines.size == 18 and lines[6] == equaled and lines[12] == broken
  choose_line(tab, broken)
  expect chosen_tags(tab) == ["2 hedges", "Outright record, if it stays"]

  // Elmsworth's biggest margin and highest score against Glasshaven only repeat it.
  tab.click("Records")
  expect lines_listed(tab) == [
    "If it stays 0–5, this will be Elmsworth’s highest score since 26 November 2022.",
    equaled,
    broken,
  ]
}

test "nor does it hide the same record under one more condition" {
  lines = lines_listed(open_tab(match_address(:harrowby, :in_play(Score { home: 4, away: 3 }))))
  expect lines.size == 16
  expect lines[14..] == [
    "If it stays 4–3, this will be Harrowby’s joint-highest-scoring match against Lythmoor on record.",
    "If it stays 4–3, this will be Harrowby’s highest-scoring match at home against Lythmoor on record.",
  ]
}
