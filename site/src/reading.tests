// Steps for page tests that read a line as she would.
import test_tabs { BrowserTab, css }
import ./address { address_with }
import ./calendar { next_fixtures }
import ./league { Club }
import ./matchday { Match, Stage }
import ./scope { head_to_head }

// The address at which this club's home match is open.
pub fn match_address(home: Club, stage: Stage) -> Text {
  fixture = next_fixtures().first_where(next => next.home == home) else panic("they're away")
  "/{address_with(head_to_head(fixture), Match { fixture, stage }, true)}"
}

// The stage and the score, or nothing if no match is open.
pub fn scoreboard_words(tab: BrowserTab) -> Text {
  tab.texts(css(".scoreboard :is(.stage, output)")).join(", ")
}

pub fn lines_listed(tab: BrowserTab) -> List<Text> { tab.texts(css(".fact .sentence")) }

fn rank_of(tab: BrowserTab, line: Str) -> Int {
  1 + (lines_listed(tab).find_where(text => text == line) else panic("this isn't listed: {line}"))
}

pub fn choose_line(tab: BrowserTab, line: Str) { tab.click(css("#fact-{rank_of(tab, line)}")) }

pub fn press_pin(tab: BrowserTab, line: Str) { tab.click("Pin fact {rank_of(tab, line)}") }

// The listed lines whose pins are pressed.
pub fn lines_pressed(tab: BrowserTab) -> List<Text> {
  tab.texts(css("li:has(.pin[aria-pressed=true]) .sentence"))
}

// The chosen line's count of hedges, and then its label if it has one.
pub fn chosen_tags(tab: BrowserTab) -> List<Text> {
  tab.texts(css(".chosen .hedges")) + tab.texts(css(".chosen .record"))
}

// The title and size of each group of the evidence.
pub fn group_names(tab: BrowserTab) -> List<Text> { tab.texts(css(".evidence [role=tab]")) }

// The dates in the table, oldest first.
pub fn dates_listed(tab: BrowserTab) -> List<Text> {
  tab.texts(css("tbody td:nth-child(2)")).reversed()
}
