// Steps for page tests that read a line as she would.
import test_tabs { BrowserTab, css }

pub fn choose_line(tab: BrowserTab, line: Str) {
  at = tab.texts(css(".fact .sentence")).find_where(text => text == line)
    else panic("this isn't listed: {line}")
  tab.click(css("#fact-{at + 1}"))
}

// The chosen line's count of hedges, and then its label if it has one.
pub fn chosen_tags(tab: BrowserTab) -> List<Text> {
  tab.texts(css(".chosen .hedges")) + tab.texts(css(".chosen .record"))
}

// The title and size of each group of the evidence.
pub fn group_names(tab: BrowserTab) -> List<Text> { tab.texts(css(".evidence [role=tab]")) }

// The dates in the table, oldest first.
pub fn dates_listed(tab: BrowserTab) -> List<Text> {
  tab.texts(css("tbody td:nth-child(2)")).reversed()
}
