// A match of the next round: its stage, its score, and its place among the league's games.
import ./calendar { match_day, rounds_played_this_season }
import ./league { Fixture, Game, current_season }

pub type Goals = u8 where it <= 30

pub data Score { home: Goals = 0, away: Goals = 0 }

pub fn Score.words(self) -> Text { "{@home}–{@away}" }

pub type Stage = before_kick_off | in_play(Score) | full_time(Score)

pub table Stage.title(self) -> Str {
  :before_kick_off => "Before kick-off"
  :in_play(_)      => "In play"
  :full_time(_)    => "Full time"
}

pub data Match { fixture: Fixture, stage: Stage = :before_kick_off }

pub fn Match.score(self) -> Score? {
  match @stage {
    :before_kick_off => none
    :in_play(score) | :full_time(score) => score
  }
}

pub fn Match.has_kicked_off(self) -> Bool {
  claim result == (@score() is not none)

  @stage != :before_kick_off
}

// This gives "Glasshaven 2–0 Elmsworth", with "v" for the score until kick-off.
pub fn Match.title(self) -> Text {
  "{@fixture.home.title} {@score()?.words() else "v"} {@fixture.away.title}"
}

pub type End = home | away

// What she can tell the scoreboard.
pub type Call = kick_off | goal(End) | take_back(End) | full_time | resume

// A call that doesn't apply leaves the match as it was.
pub fn Match.after(self, call: Call) -> Match {
  claim result.fixture == @fixture

  // No call loses the score. Only a goal in play changes it, and then by one, for that side alone.
  claim if @score() is some(was) {
    result.score() is some(now)
      and now.home - was.home == goals_called(self, call, :home, was.home)
      and now.away - was.away == goals_called(self, call, :away, was.away)
  }

  stage: Stage = match (@stage, call) {
    (:before_kick_off, :kick_off) => :in_play(Score {})
    (:in_play(score), :goal(end)) => :in_play(score.changed(end, 1) else score)
    (:in_play(score), :take_back(end)) => :in_play(score.changed(end, -1) else score)
    (:in_play(score), :full_time) => :full_time(score)
    (:full_time(score), :resume) => :in_play(score)
    else => @stage
  }

  Match { ..self, stage }
}

spec fn goals_called(before: Match, call: Call, end: End, goals: Int) -> Int {
  if before.stage is not :in_play(_) { return 0 }
  Int(call == :goal(end) and goals < 30) - Int(call == :take_back(end) and goals > 0)
}

fn Score.changed(self, end: End, goals: Int) -> Score? {
  match end {
    :home => Score { ..self, home: try Goals.of(goals + @home) }
    :away => Score { ..self, away: try Goals.of(goals + @away) }
  }
}

// The finished games and then, from kick-off, this match from each side.
pub fn Match.added_to(self, finished: [Game]) -> List<Game> {
  score = @score() else return finished
  game = Game {
    match_id: finished.size / 2,
    season: current_season,
    round: rounds_played_this_season,
    date: match_day(current_season, rounds_played_this_season),
    team: @fixture.home,
    opponent: @fixture.away,
    is_home: true,
    ground: @fixture.home.ground_in(current_season),
    scored: score.home,
    conceded: score.away,
    crowd: none,
    is_in_play: @stage is :in_play(_),
  }

  finished + [game, game.reversed()]
}
