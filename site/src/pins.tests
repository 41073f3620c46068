import ./calendar { next_fixtures }
import ./cues { Cues }
import ./fact_checker { check_line_in_play, check_sentence }
import ./history { all_games }
import ./league { Club }
import ./match_search { search_match }
import ./matchday { Call, Score, Stage }
import ./samples { away_defeats, every_topic, fact_about, glasshaven_v_elmsworth, keeping_up }
import ./scope { Scope, Seasons, Selection }

fn at_glasshaven(stage: Stage) -> Match { Match { fixture: glasshaven_v_elmsworth, stage } }

// All that can be said of a club, with its opponent or without, in spans and at an old ground too.
fn facts_about(team: Club, opponent: Club, games: [Game], odds: Odds) -> List<Fact> {
  scopes = [
    Selection { team },
    Selection { team, venue: :at(team.ground_in(1987)) },
    Selection { team, seasons: Seasons { from: 2026 } },
    Selection { team, seasons: Seasons { to: 2025 } },
  ].flat_map(selection => selection.scopes())
  scopes
    .filter(scope => scope.opponent is none or scope.opponent == opponent)
    .flat_map(scope => facts_in(games, scope, every_topic, odds))
}

test "only a line from an open match that has kicked off keeps up with it" {
  fact = fact_about(away_defeats.topic, all_games(), scope: away_defeats.scope)
  mark_only = Pin { line: say(fact), sort: :mark_only(away_defeats) }
  expect pin_for(fact, none) == mark_only
  expect pin_for(fact, at_glasshaven(:before_kick_off)) == mark_only
  for stage in [Stage.in_play(Score {}), Stage.full_time(Score {})] {
    expect pin_for(fact, at_glasshaven(stage)) == keeping_up(say(fact))
  }
}

test "a listed line stands for its own pin, or else for one with its words" {
  (fixed, own) = (Pin { line: "Now" }, keeping_up("Earlier"))
  expect pinned_as([fixed, own], keeping_up("Now")) == own.id()
  expect pinned_as([fixed], keeping_up("Now")) == fixed.id()
  expect pinned_as([own], fixed) is none
}

test "a line that's still true keeps up, with its new comparison, though it's no longer news" {
  finished = all_games()
  margin = FactId { scope: Scope { team: :elmsworth }, topic: :latest(:losing_margin) }
  pin = Pin { line: "", sort: :keeps_up(glasshaven_v_elmsworth, margin) }
  lines = [8, 7, 1].map(goals => {
    current = at_glasshaven(:in_play(Score { home: u8(goals) }))
    updated([pin], current, finished, Odds(finished))[0].line
  })

  expect lines[0] == "If it stays 8–0, this will be Elmsworth’s biggest margin of defeat on record."
  expect lines[1]
    == "If it stays 7–0, this will be Elmsworth’s joint-biggest margin of defeat on record."
  expect lines[2].starts_with("If it stays 1–0, this will be Elmsworth’s ")
    and lines[2].contains("biggest margin of defeat since ")
}

test "through a match, each pinned line gets past the fact checker or is marked" {
  set_time_limit(120s)
  fixture = each(next_fixtures())
  finished = all_games().filter(game => game.team == fixture.home or game.team == fixture.away)
  odds = Odds(finished)
  calls: List<Call> = [
    :kick_off, :goal(:home), :goal(:away), :take_back(:home), :goal(:away), :goal(:away),
    :full_time, :resume,
  ]
  var current = Match { fixture }, sheet = Cues {}, marked = 0
  for call in calls {
    current = current.after(call)
    (games, before) = (current.added_to(finished), sheet.pins())
    pins = updated(before, current, finished, odds)
    expect pins.map(pin => pin.id()) == before.map(pin => pin.id())
    for at, pin in pins {
      if pin.is_out_of_date {
        expect pin.line == before[at].line
        marked += 1
      } else if call == :full_time {
        check_sentence(pin.line, games)
      } else {
        check_line_in_play(pin.line, games)
      }
    }

    // She pins all that's listed, and whatever she had pinned already reads as it does there.
    sheet = Cues(pins)
    for fact in search_match(games, odds, fixture).shortlist(none, 25) {
      sheet = sheet.with_pin(pin_for(fact, current))
      expect sheet.pins().has(pin_for(fact, current))
    }
  }

  expect marked > 0
}

test "going by its words, a line in the present is marked at full time or is still true" {
  set_time_limit(120s)
  fixture = each(next_fixtures())
  (team, opponent) = each((fixture.home, fixture.away), (fixture.away, fixture.home))
  finished = all_games().filter(game => game.team == team)
  odds = Odds(finished)
  pins = facts_about(team, opponent, finished, odds).map(fact => pin_for(fact, none))
  for score in [Score {}, Score { home: 4 }, Score { home: 2, away: 9 }] {
    ended = Match { fixture, stage: :full_time(score) }
    games = ended.added_to(finished)
    said_now = Set.of(facts_about(team, opponent, games, odds).map(say))
    sheet = updated(pins, ended, finished, odds)
    for at, pin in sheet {
      is_present = pin.line.contains(" have ") or pin.line.contains(" is ")
      expect pin.line == pins[at].line
      expect pin.is_out_of_date == (is_present and not said_now.has(pin.line))
      if is_present and not pin.is_out_of_date {
        // The match's crowd is unknown, so a crowd record is only of the others.
        check_sentence(pin.line, if pin.line.contains("best-attended") { finished } else { games })
      }
    }

    expect sheet.any(pin => pin.is_out_of_date)
    expect updated(sheet, ended.after(:resume), finished, odds) == pins
    for other in next_fixtures().filter(it => it != fixture) {
      for stage in [Stage.in_play(score), Stage.full_time(score)] {
        expect updated(sheet, Match { fixture: other, stage }, finished, odds) == sheet
      }
    }
  }
}
