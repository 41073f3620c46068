// The lines that she has put by for the commentator. They're kept in the browser as they last read,
// which is safe to do because a sentence carries all of its conditions.
import icons { Icon }
import storage
import extra/sortable { Sortable }
import widgets/dialog
import widgets/toasts
import ./cues { Cues }
import ./desk
import ./facts { Fact }
import ./matchday { Match }
import ./pins { PinId, pin_for, pinned_as, updated }

live sheet = storage.slot("cue-sheet", Cues {})
live pins = updated(@sheet.value.pins(), desk.followed, desk.games, desk.odds)

var last_followed: Match? = none

// Saves the wording, for when a line can't keep up or its match is dropped. It doesn't restart when
// the sheet changes, or two tabs at different scores would overwrite each other for ever.
task save_wording {
  restart on desk.followed

  // Another tab may have saved other words than those that she was reading here.
  save_as_in(@last_followed)
  save_as_in(desk.followed)
  @last_followed = desk.followed
}

fn save_as_in(followed: Match?) {
  (finished, odds, seen) = (desk.games, desk.odds, @sheet.value.pins())
  if updated(seen, followed, finished, odds) == seen { return }
  @sheet.change(saved => saved = Cues(updated(saved.pins(), followed, finished, odds)))
}

// This goes by what she can see, since another tab may have saved a change that this one missed.
pub fn toggle_cue(fact: Fact) {
  pin = pin_for(fact, desk.open_match)
  if pinned_as(@pins, pin) is some(id) {
    take_off(id)
  } else {
    // After full time, the ordinary search has lines that are out of date already.
    checked = updated([pin], desk.followed, desk.games, desk.odds)[0]
    @sheet.change(saved => saved = saved.with_pin(checked))
  }
}

fn take_off(id: PinId) { @sheet.change(saved => saved = saved.without(id)) }

pub action copy_text(text: Text) {
  queue if running

  if await Clipboard.write(text) {
    toasts.show("Copied", kind: :success)
  } else {
    toasts.show("This browser wouldn’t copy it.", kind: :error)
  }
}

pub view PinButton(fact: Fact, label: Str, ...button) {
  live is_pinned = pinned_as(@pins, pin_for(fact, desk.open_match)) is not none

  <button
    class="ghost icon pin"
    aria-label={label}
    aria-pressed={@is_pinned}
    data-tip={if @is_pinned { "Take off the cue sheet" } else { "Pin to the cue sheet" }}
    on.click={toggle_cue(fact)}
    ...
  >
    <Icon name={icons.pin}/>
  </button>
}

// A key never leaves a dialog, so `on.key` hands on those that are pressed in the open sheet.
pub view CueSheet(on.key: KeyEvent) {
  var is_open = false

  <button aria-label="Cue sheet" on.click={@is_open = true}>
    <Icon name={icons.mic}/>
    <span class="wide-only">"Cue sheet"</span>
    <span class="badge cue-count">"{@pins.size}"</span>
  </button>
  if @is_open {
    <dialog.Sheet
      side={:right}
      aria-label="Your cue sheet"
      class="cues"
      on.close={@is_open = false}
      on.keydown={on.key(event)}
    >
      <div class="top">
        <h2>"Cue sheet"</h2>
        if desk.followed is some(followed) { <Followed followed={followed}/> }
      </div>
      <Lines/>
      <footer>
        <button
          class="primary"
          disabled={@pins.is_empty()}
          on.click={copy_text(@pins.map(pin => pin.as_copied()).join("\n"))}
        >
          "Copy all"
        </button>
        <button on.click={@is_open = false}>"Close"</button>
      </footer>
    </dialog.Sheet>
  }
}

// The sheet covers the scoreboard.
view Followed(followed: Match) {
  <p class="followed" role="status">
    <b>{followed.title()}</b>
    <span class.in-play={followed.stage is :in_play(_)}>{followed.stage.title()}</span>
  </p>
}

view Lines() {
  if @pins.is_empty() {
    <p class="empty">"Pin a sentence, and it will wait here until it’s needed."</p>
  }
  <Sortable
    items={@pins}
    id={pin => pin.id()}
    name={pin => pin.line}
    label="Running order"
    class="lines"
    on.move={reorder(value)}
  >
    view row(pin) {
      <div class="entry" class.out-of-date={pin.is_out_of_date}>
        <div class="cue">{pin.line}</div>
        if pin.is_out_of_date {
          <small>"Out of date: it doesn’t hold at the latest score."</small>
        }
      </div>
      <button class="ghost icon" aria-label="Remove: {pin.line}" on.click={take_off(pin.id())}>
        <Icon name={icons.x}/>
      </button>
    }
  </Sortable>
}

fn reorder(move: sortable.Move<PinId>) {
  @sheet.change(saved => {
    var moved = saved.pins()
    move.apply(edit moved, pin => pin.id())
    saved = Cues(moved)
  })
}
