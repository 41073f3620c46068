// The next round's matches. One click sets the desk up for a match.
import ./desk
import ./history { Fixture, next_fixtures }
import ./league { Club }
import ./scope { Selection }

pub view Fixtures() {
  <div class="fixtures" role="group" aria-label="Next round">
    <span class="heading">"Next round"</span>
    for fixture in next_fixtures() key fixture.home { <Match fixture={fixture}/> }
  </div>
}

view Match(fixture: Fixture) {
  live head_to_head = Selection { team: fixture.home, opponent: fixture.away }
  live is_picked = desk.selection == @head_to_head
  live name = "{fixture.home.title} v {fixture.away.title}"

  <button
    class="plain fixture"
    aria-label={@name}
    aria-pressed={@is_picked}
    data-tip={@name}
    on.click={desk.select(if @is_picked { Selection {} } else { @head_to_head })}
  >
    <Code club={fixture.home}/>
    <small>"v"</small>
    <Code club={fixture.away}/>
  </button>
}

view Code(club: Club) { <b style.border-color={club.color}>{club.code}</b> }
