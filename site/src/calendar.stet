// Who plays whom, and when.
import random
import time { Date }
import ./league { Club, Fixture, Season, current_season }

pub const rounds_played_this_season = 15

// The matches that come next, which are the ones a commentator is preparing for.
pub fn next_fixtures() -> List<Fixture> { fixtures(current_season, rounds_played_this_season) }

// A round robin by the circle method: one club stays put while the others turn around it. The
// second half of a season repeats the first at the other ground.
pub fn fixtures(season: Season, round: Int) -> List<Fixture> {
  var clubs: List<Club> = Club.all.map(club => club), draw = random.new(season)
  draw.shuffle(edit clubs)
  circle = clubs.size - 1
  turn = round % circle
  List.filled_by(clubs.size / 2, pair => {
    one = clubs[(turn + pair) % circle]
    other = if pair == 0 { clubs[circle] } else { clubs[(turn + circle - pair) % circle] }
    hosts_first = (if pair == 0 { turn } else { pair }) % 2 == 0
    if hosts_first == (round < circle) {
      Fixture { home: one, away: other }
    } else {
      Fixture { home: other, away: one }
    }
  })
}

// Rounds are on Saturdays from late August, with a week off after every third.
pub fn match_day(season: Season, round: Int) -> Date {
  late_august = Date.of(season, 8, 26) else panic("every August has a 26th")
  weeks = round + round / 3
  late_august.monday().plus_days(5 + 7 * weeks) else panic("a season ends within a year")
}
