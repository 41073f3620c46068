// The lines that she has put by for the commentator. They're kept in the browser as plain text,
// which is safe to do because a sentence carries all of its conditions.
import icons { Icon }
import json { Json }
import storage
import extra/sortable { Sortable }
import widgets/dialog
import widgets/toasts

data Cues { lines: List<Text> = [] }
Cues is Json

live cues = storage.slot("cue-sheet", Cues {})
live lines = @cues.value.lines

// This goes by what she can see, since another tab may have saved a change that this one missed.
pub fn toggle_cue(line: Text) {
  looks_pinned = @lines.has(line)
  @cues.change(saved => {
    if looks_pinned {
      saved.lines.retain(other => other != line)
    } else if not saved.lines.has(line) {
      saved.lines.push(line)
    }
  })
}

pub action copy_text(text: Text) {
  queue if running

  if await Clipboard.write(text) {
    toasts.show("Copied", kind: :success)
  } else {
    toasts.show("This browser wouldn’t copy it.", kind: :error)
  }
}

pub view PinButton(line: Text, label: Str, ...button) {
  <button
    class="ghost icon pin"
    aria-label={label}
    aria-pressed={@lines.has(line)}
    data-tip={if @lines.has(line) { "Take off the cue sheet" } else { "Pin to the cue sheet" }}
    on.click={toggle_cue(line)}
    ...
  >
    <Icon name={icons.pin}/>
  </button>
}

pub view CueSheet() {
  var is_open = false

  <button aria-label="Cue sheet" on.click={@is_open = true}>
    <Icon name={icons.mic}/>
    <span class="wide-only">"Cue sheet"</span>
    <span class="badge cue-count">"{@lines.size}"</span>
  </button>
  if @is_open {
    <dialog.Sheet
      side={:right}
      aria-label="Your cue sheet"
      class="cues"
      on.close={@is_open = false}
    >
      <h2>"Cue sheet"</h2>
      <Lines/>
      <footer>
        <button
          class="primary"
          disabled={@lines.is_empty()}
          on.click={copy_text(@lines.join("\n"))}
        >
          "Copy all"
        </button>
        <button on.click={@is_open = false}>"Close"</button>
      </footer>
    </dialog.Sheet>
  }
}

view Lines() {
  if @lines.is_empty() {
    <p class="empty">"Pin a sentence, and it will wait here until it’s needed."</p>
  }
  <Sortable
    items={@lines}
    id={line => line}
    name={line => line}
    label="Running order"
    class="lines"
    on.move={reorder(value)}
  >
    view row(line) {
      <div class="cue">{line}</div>
      <button class="ghost icon" aria-label="Remove: {line}" on.click={toggle_cue(line)}>
        <Icon name={icons.x}/>
      </button>
    }
  </Sortable>
}

fn reorder(move: sortable.Move<Text>) {
  @cues.change(saved => move.apply(edit saved.lines, line => line))
}
