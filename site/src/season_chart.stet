// A column of results for each season. A click picks one season, and a drag picks a span.
import widgets/range_slider { Range }
import ./chart_parts { Chart, ResultBar, SeasonAxis }
import ./desk
import ./league { Season, current_season, first_season, season_name }
import ./scope { Seasons, Selection }
import ./tallies { tally }

const season_count = current_season - first_season + 1

data Drag { start: Season, end: Season }

pub view SeasonChart() {
  // The selection only changes when a drag ends, so one that's interrupted changes nothing.
  var drag: Drag? = none
  var thumbs = Range { low: first_season, high: current_season }
  live shown = match @drag {
    some(held) => Seasons.between(held.start, held.end)
    none => Seasons { from: @thumbs.low, to: @thumbs.high }
  }

  task follow_selection {
    restart on desk.selection.seasons

    @thumbs = Range { low: desk.selection.seasons.from, high: desk.selection.seasons.to }
  }

  fn finish_drag() {
    ended = @drag.take() else return
    seasons = Seasons.between(ended.start, ended.end)
    is_second_click = seasons.from == seasons.to and seasons == desk.selection.seasons
    pick(if is_second_click { Seasons {} } else { seasons })
  }

  <Chart
    title="Seasons"
    picked={span_title(@shown)}
    hint="Click one, or drag across several"
    on.clear={pick(Seasons {})}
  >
    <div class="plot">
      <div
        class="seasons"
        role="img"
        aria-label="Results by season"
        on.pointerdown={
          if event.button == 0 {
            @drag = Drag { start: season_at(event), end: season_at(event) }
          }
        }
        on.pointermove={if edit @drag is some(held) { held.end = season_at(event) }}
        on.pointerup={finish_drag()}
        on.pointercancel={@drag = none}
      >
        for season in first_season..=current_season {
          <Column season={season} is_selected={@shown.from <= season <= @shown.to}/>
        }
      </div>
      <SeasonAxis/>
    </div>
    <range_slider.Slider
      aria-label="Span of seasons"
      value={edit @thumbs}
      on.change={pick(@shown, gesture: "slider")}
      min={first_season}
      max={current_season}
      low_label="First season"
      high_label="Last season"
    />
    <Legend/>
  </Chart>
}

fn pick(seasons: Seasons, gesture: Str = "") {
  desk.select(Selection { ..desk.selection, seasons }, gesture: gesture)
}

// A drag may stray past either end of the chart.
fn season_at(pointer: PointerEvent) -> Season {
  first_season
    + (pointer.x / pointer.width * F64(season_count)).floor().to_int_clamped(0, season_count - 1)
}

fn span_title(seasons: Seasons) -> Text? {
  if seasons == (Seasons {}) { return none }
  if seasons.from == seasons.to { return season_name(seasons.from) }
  "{season_name(seasons.from)} to {season_name(seasons.to)}"
}

view Column(season: Season, is_selected: Bool) {
  live results =
    tally(desk.games, Selection { ..desk.selection, seasons: Seasons.between(season, season) })

  <div
    class="season"
    class.selected={is_selected}
    data-tip="{season_name(season)}: {@results.words()}"
  >
    <ResultBar tally={@results} is_upright={true}/>
  </div>
}

view Legend() {
  live side = match (desk.selection.team, desk.selection.opponent) {
    (some(team), _) => "{team.title}"
    (none, some(opponent)) => "{opponent.title}’s opponents"
    (none, none) => if desk.selection.venue == :away { "Away sides" } else { "Home sides" }
  }

  live results = tally(desk.games, desk.selection)

  <p class="legend">
    <b>"{@side} "</b>
    <span class="win">"won {@results.wins.with_commas()} "</span>
    <span class="draw">"drew {@results.draws.with_commas()} "</span>
    <span class="defeat">"lost {@results.defeats.with_commas()}"</span>
  </p>
}
