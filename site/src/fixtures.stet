// The next round's matches. A click opens a match.
import ./calendar { next_fixtures }
import ./desk
import ./league { Club, Fixture }
import ./scope { Selection }

pub view Fixtures() {
  <div class="fixtures" role="group" aria-label="Next round">
    <span class="heading">"Next round"</span>
    for fixture in next_fixtures() key fixture.home { <FixtureButton fixture={fixture}/> }
  </div>
}

view FixtureButton(fixture: Fixture) {
  live is_open = desk.open_match?.fixture == fixture
  live score = desk.match_of(fixture).score()
  live name = desk.match_of(fixture).title()

  <button
    class="plain fixture"
    aria-label={@name}
    aria-pressed={@is_open}
    data-tip={@name}
    on.click={if @is_open { desk.select(Selection {}) } else { desk.open(fixture) }}
  >
    <Code club={fixture.home}/>
    <small class.score={@score is not none}>{@score?.words() else "v"}</small>
    <Code club={fixture.away}/>
  </button>
}

view Code(club: Club) { <b style.border-color={club.color}>{club.code}</b> }
