// What the linked charts have in common.
import icons { Icon }
import ./league { current_season, first_season }
import ./tallies { Tally }

// `picked` names the chart's part of the selection, if there is one, on a button that clears it.
pub view Chart(title: Str, picked: Text?, hint: Str, on.clear, children: view()) {
  <section class="panel chart" aria-label={title} tabindex="-1">
    <header>
      <h2>{title}</h2>
      if picked is some(name) {
        <button class="picked" aria-label="Clear {title.lower_ascii()}" on.click={on.clear()}>
          {name}
          <Icon name={icons.x}/>
        </button>
      } else {
        <small>{hint}</small>
      }
    </header>
    children()
  </section>
}

// Wins, draws and defeats, each as long as its share.
pub view ResultBar(tally: Tally, is_upright: Bool = false) {
  <span class="results" class.upright={is_upright}>
    <i class="win" style.flex-grow="{tally.wins}"></i>
    <i class="draw" style.flex-grow="{tally.draws}"></i>
    <i class="defeat" style.flex-grow="{tally.defeats}"></i>
  </span>
}

// The years under a chart that has a column for each season.
pub view SeasonAxis() {
  <div class="axis" aria-hidden="true">
    for season in first_season..=current_season if season % 5 == 0 {
      <span style.grid-column="{season - first_season + 1}">"{season}"</span>
    }
  </div>
}
