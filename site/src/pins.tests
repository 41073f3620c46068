import ./fact_checker { check_line_in_play, check_sentence }
import ./history { all_games, next_fixtures }
import ./matchday { Call, Score, Stage }
import ./scope { Scope }
import ./search { search_match }

const away_defeats = FactId {
  scope: Scope { team: :elmsworth, venue: :away },
  topic: :streak(:lost),
}

fn at_glasshaven(stage: Stage) -> Match {
  Match { fixture: Fixture { home: :glasshaven, away: :elmsworth }, stage }
}

fn linked(line: Text) -> Pin {
  Pin { line, link: Link { fixture: at_glasshaven(:before_kick_off).fixture, fact: away_defeats } }
}

test "only a line from an open match that has kicked off is linked to it" {
  games = all_games()
  fact = facts_in(games, away_defeats.scope, [away_defeats.topic], Odds(games))[0]
  expect pin_for(fact, none) == Pin { line: say(fact) }
  expect pin_for(fact, at_glasshaven(:before_kick_off)) == Pin { line: say(fact) }
  for stage in [Stage.in_play(Score {}), Stage.full_time(Score {})] {
    expect pin_for(fact, at_glasshaven(stage)) == linked(say(fact))
  }
}

test "a listed line stands for its own pin, or else for one with its words" {
  (plain, own) = (Pin { line: "Now" }, linked("Earlier"))
  expect pinned_as([plain, own], linked("Now")) == own.id()
  expect pinned_as([plain], linked("Now")) == plain.id()
  expect pinned_as([own], plain) is none
}

test "taking off one of two pins with the same words leaves the other" {
  (plain, own) = (Pin { line: "Same" }, linked("Same"))
  expect Cues([plain, own]).without(own.id()).pins() == [plain]
  expect Cues([plain, own]).without(plain.id()).pins() == [own]
}

test "pins read back as they were saved" (pins: List<Pin>) {
  expect json.decode<Cues>(json.encode(Cues(pins))).pins() == pins
}

test "a sheet that was saved before there were links opens as it was" (lines: List<Text>) {
  saved = json.decode<Cues>("\{\"lines\":{json.encode(lines)}}")
  expect saved.pins() == lines.map(line => Pin { line })
}

test "a line that's still true keeps up, with its new comparison, though it's no longer news" {
  finished = all_games()
  margin = FactId { scope: Scope { team: :elmsworth }, topic: :latest(:losing_margin) }
  pin = Pin {
    line: "",
    link: Link { fixture: at_glasshaven(:before_kick_off).fixture, fact: margin },
  }

  lines = [8, 7, 1].map(goals => {
    followed = at_glasshaven(:in_play(Score { home: u8(goals) }))
    kept_up([pin], followed, finished, Odds(finished))[0].line
  })

  expect lines[0] == "If it stays 8–0, this will be Elmsworth’s biggest margin of defeat on record."
  expect lines[1]
    == "If it stays 7–0, this will be Elmsworth’s joint-biggest margin of defeat on record."
  expect lines[2].starts_with("If it stays 1–0, this will be Elmsworth’s ")
    and lines[2].contains("biggest margin of defeat since ")
}

test "through a match, each pinned line gets past the fact checker or is marked" {
  set_time_limit(120s)
  fixture = each(next_fixtures())
  finished = all_games().filter(game => game.team == fixture.home or game.team == fixture.away)
  odds = Odds(finished)
  calls: List<Call> = [
    :kick_off, :goal(:home), :goal(:away), :take_back(:home), :goal(:away), :goal(:away),
    :full_time, :resume,
  ]
  var followed = Match { fixture }, sheet = Cues {}, marked = 0
  for call in calls {
    followed = followed.after(call)
    (games, before) = (followed.added_to(finished), sheet.pins())
    pins = kept_up(before, followed, finished, odds)
    expect pins.map(pin => pin.id()) == before.map(pin => pin.id())
    for at, pin in pins {
      if pin.is_out_of_date() {
        expect pin.line == before[at].line
        marked += 1
      } else if call == :full_time {
        check_sentence(pin.line, games)
      } else {
        check_line_in_play(pin.line, games)
      }
    }

    // She pins all that's listed, and whatever she had pinned already reads as it does there.
    sheet = Cues(pins)
    for fact in search_match(games, odds, fixture).shortlist(none, 25) {
      sheet = sheet.with_pin(pin_for(fact, followed))
      expect sheet.pins().has(pin_for(fact, followed))
    }
  }

  expect marked > 0
}
