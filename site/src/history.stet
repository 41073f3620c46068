// Makes up forty seasons of results. The seed is fixed, so everyone sees the same league.
import random { Rng }
import ./calendar { fixtures, match_day, rounds_played_this_season }
import ./league { Club, Fixture, Game, Season, current_season, first_season, rounds_in_a_season }

const seed = 11

// Every match played so far, oldest first, once from each side.
pub fn all_games() -> List<Game> {
  var rng = random.new(seed), games = List<Game>()
  var strengths = List.filled_by(Club.all.size, _ => 0.2 * rng.normal())
  for season in first_season..=current_season {
    rounds = if season == current_season { rounds_played_this_season } else { rounds_in_a_season }
    for round in 0..rounds {
      for fixture in fixtures(season, round) {
        game = play(edit rng, strengths, fixture, season, round, games.size / 2)
        games.extend([game, game.reversed()])
      }

      // Strength drifts slowly and is pulled back to average, so clubs have eras.
      for edit strength in strengths { strength = 0.992 * strength + 0.028 * rng.normal() }
    }
  }

  games
}

fn play(
  edit rng: Rng,
  strengths: [F64],
  fixture: Fixture,
  season: Season,
  round: Int,
  match_id: Int,
) -> Game {
  (home, away) = (strengths[Int(fixture.home)], strengths[Int(fixture.away)])
  ground = fixture.home.ground_in(season)
  share_of_seats = (0.62 + 0.3 * home + 0.15 * away + 0.07 * rng.normal()).clamp(0.2, 1.0)
  Game {
    match_id,
    season,
    round: u8(round),
    date: match_day(season, round),
    team: fixture.home,
    opponent: fixture.away,
    is_home: true,
    ground,
    scored: goals(edit rng, 1.5 * (home - away).exp()),
    conceded: goals(edit rng, 1.1 * (away - home).exp()),
    crowd: u16((share_of_seats * F64(ground.capacity)).to_int_clamped(0, ground.capacity)),
  }
}

// Goals arrive at random, which makes their number a Poisson draw.
fn goals(edit rng: Rng, expected: F64) -> u8 {
  var count: u8 = 0, chance = rng.float()
  while chance > (-expected).exp() {
    chance *= rng.float()
    count += 1
  }

  count
}
