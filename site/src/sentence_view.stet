// A sentence as it's drawn, in the list and above its evidence.
import ./facts { Fact }
import ./sentences { sentence }

// Each hedge is underlined, so that she can see at a glance what she mustn't leave out.
pub view Sentence(fact: Fact) {
  <span class="sentence">
    for i, part in sentence(fact) key i {
      match part {
        :words(words) => "{words}"
        :team(_) | :count(_) => <b>{part.text()}</b>
        :condition(_)
          | :at_least
          | :joint
          | :opening_run(_)
          | :if_it_stays(_, _) => <span class="hedge">{part.text()}</span>
      }
    }
  </span>
}
