// A map of the island, with a ring of results at each ground.
import ./chart_parts { Chart }
import ./desk
import ./league { Ground }
import ./scope { Selection, Venue }
import ./tallies { Tally, tally }

table place(ground: Ground) -> (Int, Int) {
  :quayside      => (52, 92)
  :beacon_park   => (72, 46)
  :saltings      => (46, 144)
  :rook_lane     => (116, 84)
  :castle_hill   => (176, 72)
  :orchard_road  => (108, 134)
  :heron_way     => (172, 122)
  :kiln_street   => (236, 100)
  :lantern_field => (274, 134)
  :plough_end    => (92, 182)
  :cairn_park    => (274, 30)
  :cliff_top     => (140, 30)
  :tannery_row   => (228, 172)
  :sedge_meadow  => (160, 176)
}

pub view GroundChart() {
  live venue = desk.selection.venue

  <Chart
    title="Ground"
    picked={venue_title(@venue)}
    hint="Results at each"
    on.clear={pick(:anywhere)}
  >
    <svg viewBox="0 0 320 216" class.has-pick={@venue is :at(_)}>
      <path
        class="land"
        d="M38 52C48 22 84 26 104 16S150 2 172 16S190 44 216 54S268 66 274 92S316 118 308 146S270 164 264 186S222 204 196 205S150 214 118 208S62 212 52 188S10 168 14 142S28 118 22 98S32 72 38 52Z"
      />
      <path
        class="land"
        d="M244 30C246 12 272 6 290 12S312 40 302 52S272 60 258 56S242 44 244 30Z"
      />
      for ground in Ground.all {
        <Marker ground={ground} is_picked={@venue == :at(ground)}/>
      }
    </svg>
    <div class="segmented" role="group" aria-label="Home or away">
      for (label, choice) in [
        ("Anywhere", Venue.anywhere),
        ("At home", Venue.home),
        ("Away", Venue.away),
      ]
          key label {
        <button class="small" aria-pressed={@venue == choice} on.click={pick(choice)}>
          {label}
        </button>
      }
    </div>
  </Chart>
}

fn pick(venue: Venue) { desk.select(Selection { ..desk.selection, venue }) }

fn venue_title(venue: Venue) -> Text? {
  match venue {
    :anywhere => none
    :home => "At home"
    :away => "Away"
    :at(ground) => "{ground.title}"
  }
}

view Marker(ground: Ground, is_picked: Bool) {
  live results = tally(desk.games, Selection { ..desk.selection, venue: :at(ground) })

  fn toggle() {
    pick(if is_picked { :anywhere } else { :at(ground) })
  }

  <g
    class="marker"
    class.unplayed={@results.played() == 0}
    transform="translate({place(ground).0} {place(ground).1})"
    role="button"
    tabindex="0"
    aria-label={ground.title}
    aria-pressed={is_picked}
    data-tip="{ground.title}, {ground.club.title}: {@results.words()}"
    on.click={toggle()}
    on.keydown.enter={toggle()}
    on.keydown.space.prevent={toggle()}
  >
    <circle class="halo" r="15"/>
    if @results.played() > 0 { <Ring results={@results}/> }
    <circle r="3.5" fill={ground.club.color}/>
    <text y="26">{ground.title}</text>
  </g>
}

// The circle is measured in matches, so each arc is one dash as long as its count.
view Ring(results: Tally) {
  live played = results.played()

  <g class="ring" transform="rotate(-90)">
    <circle class="defeat" r="10"/>
    <circle
      class="draw"
      r="10"
      pathLength={@played}
      stroke-dasharray="{@played - results.defeats} {@played}"
    />
    <circle class="win" r="10" pathLength={@played} stroke-dasharray="{results.wins} {@played}"/>
  </g>
}
