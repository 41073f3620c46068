// The dialog that says how the page works.
import widgets/dialog

var is_open = false

pub fn open() { @is_open = true }

// `children` is the list of keys.
pub view Help(children: view()) {
  if @is_open {
    <dialog.Dialog aria-label="How it works" class="help" on.close={@is_open = false}>
      // Otherwise Close would get the focus, and the help would open scrolled to its end.
      <h2 tabindex="-1" autofocus>"How it works"</h2>
      <p>
        "Click a team, an opponent, a ground or some seasons. The page searches those matches for "
        "streaks, records and firsts. Choose a sentence to light up the matches that prove it."
      </p>
      <p>
        "A hedge is anything underlined: a condition, an “at least”, a “joint”, a “though” or an "
        "“If it stays”. Leave one out on air and the line may be false. Rare feats rank high, and "
        "each hedge pulls a line down. A line that only repeats a better one is left out, but a "
        "record that’s equaled never hides one that’s broken."
      </p>
      <p>
        "The Merrow Isle League is made up. “On record” means since its books begin, in 1987/88."
      </p>
      <MatchHelp/>
      children()
      <footer><button on.click={@is_open = false}>"Close"</button></footer>
    </dialog.Dialog>
  }
}

view MatchHelp() {
  <h3>"Following a match"</h3>
  <p>
    "Click a fixture, press “Kick off”, and keep the score with the buttons or the keys below. "
    "“Full time” ends the match, and “Resume” undoes that. The page searches both clubs over all "
    "seasons: with no condition, at home or away as they’re playing, against this opponent, and "
    "with both. It leaves out old records."
  </p>
  <p>
    "From kick-off the match counts as both clubs’ latest, with no crowd, and the evidence marks it "
    "“In play” until full time. A line that begins “If it stays” is true if the match ends at that "
    "score, home side first. Any other is settled, and no further goal can undo it. A chosen line "
    "stays chosen while it’s listed."
  </p>
  <p>
    "Change the selection, or click the fixture again, for the ordinary search. That and the charts "
    "leave the match out, even at full time. The fixture’s button shows the score and reopens the "
    "match. Opening another fixture drops it, so after kick-off the page asks first. Reloading keeps "
    "the match, and Back undoes a step."
  </p>
  <h3>"Pinned lines and the score"</h3>
  <p>
    "A line that you pin from the match after kick-off keeps up with it. “If it stays” names the new "
    "score, and at full time the line takes its full-time wording. If the score makes it untrue, it "
    "keeps its last wording and is marked “Out of date” until it holds again. “Copy all” copies "
    "every line as it now reads, and puts “OUT OF DATE: ” before each one that’s marked. The goal "
    "keys work while the cue sheet is open, though not while this help is. The sheet shows the score."
  </p>
  <p>
    "Those lines go by the match that you’re following, even in the ordinary search. Once you open "
    "another fixture, they stay as they last read. Only you add a line, take one off or change "
    "their order."
  </p>
  <p>
    "A line from before kick-off or from the ordinary search keeps its words. If it says “have”, "
    "“is” or “is still”, it’s marked “Out of date” at full time of its club’s match, when that match "
    "ends it or changes its words. “Resume” clears the mark, and dropping the match doesn’t. A line "
    "that says “was” or “had” is never marked, and nor is one that you pinned before the page could "
    "mark such lines."
  </p>
}
