// A bar for each club, to pick the team or the opponent from.
import ./chart_parts { Chart, ResultBar }
import ./desk
import ./league { Club }
import ./tallies { Side, club_on, club_tally, with_club }

pub view ClubChart(side: Side) {
  live picked = club_on(desk.selection, side)

  <Chart
    title={if side == :team { "Team" } else { "Opponent" }}
    picked={@picked.map(club => "{club.title}")}
    hint={if side == :team { "Share of matches won" } else { "Results against each" }}
    on.clear={desk.select(with_club(desk.selection, side, none))}
  >
    <div class="bars {side.name}-bars" class.has-pick={@picked is not none}>
      for club in Club.all {
        <Bar side={side} club={club} is_picked={@picked == club}/>
      }
    </div>
  </Chart>
}

view Bar(side: Side, club: Club, is_picked: Bool) {
  live tally = club_tally(desk.games, desk.selection, side, club)
  live label = if side == :team { "{club.title}" } else { "Against {club.title}" }

  <button
    class="plain bar"
    aria-label={@label}
    aria-pressed={is_picked}
    data-tip="{@label}: {@tally.words()}"
    on.click={desk.select(with_club(desk.selection, side, if is_picked { none } else { club }))}
  >
    <span class="crest" style.background-color={club.color}></span>
    <span class="name">{club.title}</span>
    <span class="track"><ResultBar tally={@tally}/></span>
    <span class="share">
      if @tally.played() == 0 {
        "–"
      } else {
        "{(100.0 * F64(@tally.wins) / F64(@tally.played())).round().to_fixed(0)}%"
      }
    </span>
  </button>
}
