// The keyboard shortcuts, and the help that lists them.
import widgets/dialog
import widgets/shortcuts { Command }
import ./cue_sheet
import ./desk
import ./scope { Selection }
import ./sentences { say }

type Order = next | previous | pin | copy_line | clear | help

const commands: List<Command<Order>> = [
  Command { id: :next, label: "Next sentence", keys: "j" },
  Command { id: :previous, label: "Previous sentence", keys: "k" },
  Command { id: :pin, label: "Pin it, or take it off", keys: "p" },
  Command { id: :copy_line, label: "Copy it", keys: "c" },
  Command { id: :clear, label: "Clear the selection", keys: "x" },
  Command { id: :help, label: "Show this help", keys: "?" },
]

var listener = shortcuts.Listener()
var is_help_open = false

pub fn press(key: KeyEvent) {
  order = @listener.press(key, commands) else return
  if key.repeat and order is not :next | :previous { return }
  match order {
    :next => move_by(1)
    :previous => move_by(-1)
    :pin => if desk.chosen is some(fact) { cue_sheet.toggle_cue(say(fact)) }
    :copy_line => if desk.chosen is some(fact) { cue_sheet.copy_text(say(fact)) }
    :clear => desk.select(Selection {})
    :help => open_help()
  }
}

fn move_by(step: Int) {
  at = desk.listed.find_where(fact => fact.id() == desk.chosen?.id()) else return
  fact = desk.listed.get(at + step) else return
  desk.choose(fact.id())
  Window.focus("fact-{at + step + 1}")
}

pub fn open_help() { @is_help_open = true }

pub view Help() {
  if @is_help_open {
    <dialog.Dialog aria-label="How it works" on.close={@is_help_open = false}>
      <h2>"How it works"</h2>
      <p>
        "Click a team, an opponent, a ground or some seasons. The page searches those matches for "
        "streaks, records and firsts. Choose a sentence to light up the matches that prove it."
      </p>
      <p>
        "A hedge is anything underlined: a condition, an “at least”, a “joint” or a “though”. Leave "
        "one out on air and the line may be false. Rare feats rank high, and each hedge pulls a line "
        "down."
      </p>
      <p>
        "The Merrow Isle League is made up. “On record” means since its books begin, in 1987/88."
      </p>
      <shortcuts.Sheet commands={commands}/>
      <footer><button on.click={@is_help_open = false}>"Close"</button></footer>
    </dialog.Dialog>
  }
}
