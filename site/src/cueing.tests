// What the cue sheet's tests share: some lines from Glasshaven v Elmsworth, and steps that read the
// sheet.
import test_tabs { BrowserTab, css }
import ./matchday { Score }
import ./reading { match_address }

pub const six_wins =
  "Glasshaven have won their last 6 matches, their longest such run since 1 November 2014."

pub const defeats_ended = "Elmsworth’s 2–0 win over Aldermouth on 2 January 2027 was the first time they had avoided defeat "
  + "since 21 November 2026, ending a run of 4 defeats."

pub const away_run =
  "lost their last 11 matches away from home, their longest such run since 30 December 1989."

pub fn if_it_stays(score: Str) -> Text { "If it stays {score}, Elmsworth will have {away_run}" }

pub fn glasshaven_ahead_by(goals: u8) -> Text {
  match_address(:glasshaven, :in_play(Score { home: goals }))
}

// Opens the cue sheet, reads it, and closes it again.
fn read_sheet(tab: BrowserTab, look: fn() -> List<Text>) -> List<Text> {
  tab.click("Cue sheet")
  lines = look()
  tab.click("Close")
  lines
}

pub fn lines_cued(tab: BrowserTab) -> List<Text> { read_sheet(tab, () => tab.texts(css(".cue"))) }

// The lines that are marked as out of date.
pub fn lines_marked(tab: BrowserTab) -> List<Text> {
  read_sheet(tab, () => {
    lines = tab.texts(css(".out-of-date .cue"))
    expect tab.count(css("small", text: "Out of date: it doesn’t hold at the latest score."))
      == lines.size
    lines
  })
}

// The lines that "Copy all" copies.
pub fn lines_copied(tab: BrowserTab) -> List<Text> {
  read_sheet(tab, () => {
    tab.click("Copy all")
    text = tab.copied() else panic("nothing was copied")
    text.lines().map(line => "{line}")
  })
}
