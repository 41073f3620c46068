import ./calendar { next_fixtures }
import ./fact_checker { check_line_in_play, check_sentence }
import ./history { all_games }
import ./league { Club }
import ./matchday { Call, Score, Stage }
import ./samples { every_topic, fact_about }
import ./scope { Scope, Seasons, Selection }
import ./search { search_match }

const away_defeats = FactId {
  scope: Scope { team: :elmsworth, venue: :away },
  topic: :streak(:lost),
}

fn at_glasshaven(stage: Stage) -> Match {
  Match { fixture: Fixture { home: :glasshaven, away: :elmsworth }, stage }
}

fn linked(line: Text) -> Pin {
  Pin { line, link: Link { fixture: at_glasshaven(:before_kick_off).fixture, fact: away_defeats } }
}

test "only a line from an open match that has kicked off is linked to it" {
  fact = fact_about(away_defeats.topic, all_games(), scope: away_defeats.scope)
  watched = Pin { line: say(fact), watch: Watch { fact: away_defeats } }
  expect pin_for(fact, none) == watched
  expect pin_for(fact, at_glasshaven(:before_kick_off)) == watched
  for stage in [Stage.in_play(Score {}), Stage.full_time(Score {})] {
    expect pin_for(fact, at_glasshaven(stage)) == linked(say(fact))
  }
}

test "a listed line stands for its own pin, or else for one with its words" {
  (plain, own) = (Pin { line: "Now" }, linked("Earlier"))
  expect pinned_as([plain, own], linked("Now")) == own.id()
  expect pinned_as([plain], linked("Now")) == plain.id()
  expect pinned_as([own], plain) is none
}

test "taking off one of two pins with the same words leaves the other" {
  (plain, own) = (Pin { line: "Same" }, linked("Same"))
  expect Cues([plain, own]).without(own.id()).pins() == [plain]
  expect Cues([plain, own]).without(plain.id()).pins() == [own]
}

test "pins read back as they were saved" (pins: List<Pin>) {
  expect json.decode<Cues>(json.encode(Cues(pins))).pins() == pins
}

test "a sheet that was saved before there were links opens as it was" (lines: List<Text>) {
  saved = json.decode<Cues>("\{\"lines\":{json.encode(lines)}}")
  expect saved.pins() == lines.map(line => Pin { line })
}

test "and so does one that was saved before there were watches" {
  link = `{"fixture":{"home":"glasshaven","away":"elmsworth"},"fact":{"scope":{"team":"elmsworth",`
    + `"venue":"away","seasons":{"from":1987,"to":2026}},"topic":{"streak":"lost"}},`
    + `"is_out_of_date":true}`
  saved = json.decode<Cues>(`{"lines":["Plain","Marked"],"links":[null,` + link + "]}")
  expect saved.pins().map(pin => pin.as_copied()) == ["Plain", "OUT OF DATE: Marked"]
  expect saved.pins().map(pin => pin.id()) == [:plain("Plain"), linked("Marked").id()]
}

test "a line that's still true keeps up, with its new comparison, though it's no longer news" {
  finished = all_games()
  margin = FactId { scope: Scope { team: :elmsworth }, topic: :latest(:losing_margin) }
  pin = Pin {
    line: "",
    link: Link { fixture: at_glasshaven(:before_kick_off).fixture, fact: margin },
  }

  lines = [8, 7, 1].map(goals => {
    current = at_glasshaven(:in_play(Score { home: u8(goals) }))
    kept_up([pin], current, finished, Odds(finished))[0].line
  })

  expect lines[0] == "If it stays 8–0, this will be Elmsworth’s biggest margin of defeat on record."
  expect lines[1]
    == "If it stays 7–0, this will be Elmsworth’s joint-biggest margin of defeat on record."
  expect lines[2].starts_with("If it stays 1–0, this will be Elmsworth’s ")
    and lines[2].contains("biggest margin of defeat since ")
}

test "through a match, each pinned line gets past the fact checker or is marked" {
  set_time_limit(120s)
  fixture = each(next_fixtures())
  finished = all_games().filter(game => game.team == fixture.home or game.team == fixture.away)
  odds = Odds(finished)
  calls: List<Call> = [
    :kick_off, :goal(:home), :goal(:away), :take_back(:home), :goal(:away), :goal(:away),
    :full_time, :resume,
  ]
  var current = Match { fixture }, sheet = Cues {}, marked = 0
  for call in calls {
    current = current.after(call)
    (games, before) = (current.added_to(finished), sheet.pins())
    pins = kept_up(before, current, finished, odds)
    expect pins.map(pin => pin.id()) == before.map(pin => pin.id())
    for at, pin in pins {
      if pin.is_out_of_date() {
        expect pin.line == before[at].line
        marked += 1
      } else if call == :full_time {
        check_sentence(pin.line, games)
      } else {
        check_line_in_play(pin.line, games)
      }
    }

    // She pins all that's listed, and whatever she had pinned already reads as it does there.
    sheet = Cues(pins)
    for fact in search_match(games, odds, fixture).shortlist(none, 25) {
      sheet = sheet.with_pin(pin_for(fact, current))
      expect sheet.pins().has(pin_for(fact, current))
    }
  }

  expect marked > 0
}

// All that can be said of a club, with its opponent or without, in spans and at an old ground too.
fn facts_about(team: Club, opponent: Club, games: [Game], odds: Odds) -> List<Fact> {
  scopes = [
    Selection { team },
    Selection { team, venue: :at(team.ground_in(1987)) },
    Selection { team, seasons: Seasons { from: 2026 } },
    Selection { team, seasons: Seasons { to: 2025 } },
  ].flat_map(selection => selection.scopes())
  scopes
    .filter(scope => scope.opponent is none or scope.opponent == opponent)
    .flat_map(scope => facts_in(games, scope, every_topic, odds))
}

test "going by its words, a line in the present is marked at full time or is still true" {
  set_time_limit(120s)
  fixture = each(next_fixtures())
  (team, opponent) = each((fixture.home, fixture.away), (fixture.away, fixture.home))
  finished = all_games().filter(game => game.team == team)
  odds = Odds(finished)
  pins = facts_about(team, opponent, finished, odds).map(fact => pin_for(fact, none))
  for score in [Score {}, Score { home: 4 }, Score { home: 2, away: 9 }] {
    ended = Match { fixture, stage: :full_time(score) }
    games = ended.added_to(finished)
    said_now = Set.of(facts_about(team, opponent, games, odds).map(say))
    sheet = kept_up(pins, ended, finished, odds)
    for at, pin in sheet {
      is_present = pin.line.contains(" have ") or pin.line.contains(" is ")
      expect pin.line == pins[at].line
      expect pin.is_out_of_date() == (is_present and not said_now.has(pin.line))
      if is_present and not pin.is_out_of_date() {
        // The match's crowd is unknown, so a crowd record is only of the others.
        check_sentence(pin.line, if pin.line.contains("best-attended") { finished } else { games })
      }
    }

    expect sheet.any(pin => pin.is_out_of_date())
    expect kept_up(sheet, ended.after(:resume), finished, odds) == pins
    for other in next_fixtures().filter(it => it != fixture) {
      for stage in [Stage.in_play(score), Stage.full_time(score)] {
        expect kept_up(sheet, Match { fixture: other, stage }, finished, odds) == sheet
      }
    }
  }
}
