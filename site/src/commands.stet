// The keyboard shortcuts.
import widgets/shortcuts { Command }
import ./cue_sheet
import ./desk
import ./help
import ./matchday { Call }
import ./scope { Selection }
import ./sentences { say }

type Order = next | previous | pin | copy_line | clear | score(Call) | help

const commands: List<Command<Order>> = [
  Command { id: :next, label: "Next sentence", keys: "j" },
  Command { id: :previous, label: "Previous sentence", keys: "k" },
  Command { id: :pin, label: "Pin it, or take it off", keys: "p" },
  Command { id: :copy_line, label: "Copy it", keys: "c" },
  Command { id: :clear, label: "Clear the selection", keys: "x" },
  Command { id: :score(:goal(:home)), label: "Add a home goal", keys: "h" },
  Command { id: :score(:goal(:away)), label: "Add an away goal", keys: "a" },
  Command { id: :score(:take_back(:home)), label: "Take back a home goal", keys: "shift+h" },
  Command { id: :score(:take_back(:away)), label: "Take back an away goal", keys: "shift+a" },
  Command { id: :help, label: "Show this help", keys: "?" },
]

var listener = shortcuts.Listener()

pub fn press(key: KeyEvent) { obey(key, commands) }

// For the cue sheet, which covers all that the other keys act on.
pub fn press_goal_key(key: KeyEvent) {
  obey(key, commands.filter(command => command.id is :score(_)))
}

fn obey(key: KeyEvent, allowed: [Command<Order>]) {
  order = @listener.press(key, allowed) else return
  if key.repeat and order is not :next | :previous { return }
  match order {
    :next => move_by(1)
    :previous => move_by(-1)
    :pin => if desk.chosen is some(fact) { cue_sheet.toggle_cue(fact) }
    :copy_line => if desk.chosen is some(fact) { cue_sheet.copy_text(say(fact)) }
    :clear => desk.select(Selection {})
    :score(call) => desk.call(call)
    :help => help.open()
  }
}

fn move_by(step: Int) {
  at = desk.listed.find_where(fact => fact.id() == desk.chosen?.id()) else return
  fact = desk.listed.get(at + step) else return
  desk.choose(fact.id())
  Window.focus("fact-{at + step + 1}")
}

pub view KeyList() { <shortcuts.Sheet commands={commands}/> }
