// Every match that the chosen fact's team has played: a column for each season, and a row for each
// round. The evidence is lit, and games that the sentence's conditions leave out are dark.
import ./chart_parts { SeasonAxis }
import ./desk
import ./evidence { roles_by_match }
import ./facts { Fact }
import ./league { Game, first_season, short_date }
import ./wording { result_words, scoreline }

pub view Wall(fact: Fact) {
  live team = fact.scope.team
  live games = desk.games_searched.filter(game => game.team == @team)
  live roles = roles_by_match(desk.exhibits)

  <figure>
    <figcaption>
      <span>"Every {@team.title} match, a season to a column"</span>
      <span>
        "The {fact.games.size.with_noun("match", "matches")} searched for this fact are in color"
      </span>
      if fact.is_in_play() { <span class="in-play">"In play"</span> }
    </figcaption>
    <div
      class="wall"
      role="img"
      aria-label="{@team.title}’s matches, with the evidence lit. The table below lists it."
    >
      for i, game in @games key i {
        <i
          class="{game.outcome().name} lit-{@roles.get(game.match_id)?.name else "none"}"
          class.left-out={not fact.scope.admits(game)}
          class.in-play={game.is_in_play}
          style.grid-column="{game.season - first_season + 1}"
          style.grid-row="{Int(game.round) + 1}"
          data-tip={describe(game)}
        ></i>
      }
    </div>
    <SeasonAxis/>
  </figure>
}

fn describe(game: Game) -> Text {
  result = if game.is_in_play {
    "In play, {scoreline(game)} against {game.opponent.title}"
  } else {
    result_words(game, true)
  }

  "{short_date(game.date)}: {result} at {game.ground.title}"
}
