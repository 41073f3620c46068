import ./calendar { next_fixtures }
import ./league { Club, current_season, first_season }

test "in a full season, every club hosts every other once" {
  games = all_games()
  for season in first_season..current_season {
    hosted = games.filter(game => game.season == season and game.is_home)
    expect hosted.size == 132 and hosted.all(game => game.team != game.opponent)
    expect Set.of(hosted.map(game => (game.team, game.opponent))).size == 132
  }
}

test "each club's games are in order of date, with never two on a day" (club: Club) {
  own = all_games().filter(game => game.team == club)
  expect own.size == 39 * 22 + 15
  for i in 1..own.size { expect own[i - 1].date < own[i].date }
}

test "both sides agree about each match, which is played at the home club's ground" {
  for id, pair in all_games().chunks(2) {
    (home, away) = (pair[0], pair[1])
    expect home.match_id == id and away.match_id == id and home.is_home and not away.is_home
    expect (home.scored, home.conceded, home.team) == (away.conceded, away.scored, away.opponent)
    expect home.ground.club == home.team
    expect home.crowd is some(crowd) and crowd <= home.ground.capacity
  }
}

test "the next round has every club once, in matches that this season hasn't had yet" {
  played = all_games().filter(game => game.season == current_season and game.is_home)
  expect Set.of(next_fixtures().flat_map(fixture => [fixture.home, fixture.away])).size == 12
  for fixture in next_fixtures() {
    expect not played.any(game => game.team == fixture.home and game.opponent == fixture.away)
  }

  expect played.last().map(game => "{game.date}") == "2027-01-02"
}
