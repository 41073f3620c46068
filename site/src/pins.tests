import ./facts { facts_in }
import ./history { all_games, next_fixtures }
import ./matchday { Score, Stage }
import ./rarity { Odds }
import ./scope { Scope }

const away_defeats = FactId {
  scope: Scope { team: :elmsworth, venue: :away },
  topic: :streak(:lost),
}

fn at_glasshaven(stage: Stage) -> Match {
  Match { fixture: Fixture { home: :glasshaven, away: :elmsworth }, stage }
}

fn linked(line: Text) -> Pin {
  Pin { line, link: Link { fixture: at_glasshaven(:before_kick_off).fixture, fact: away_defeats } }
}

test "only a line from an open match that has kicked off is linked to it" {
  games = all_games()
  fact = facts_in(games, away_defeats.scope, [away_defeats.topic], Odds(games))[0]
  expect pin_for(fact, none) == Pin { line: say(fact) }
  expect pin_for(fact, at_glasshaven(:before_kick_off)) == Pin { line: say(fact) }
  for stage in [Stage.in_play(Score {}), Stage.full_time(Score {})] {
    expect pin_for(fact, at_glasshaven(stage)) == linked(say(fact))
  }
}

test "a listed line stands for its own pin, or else for one with its words" {
  (plain, own) = (Pin { line: "Now" }, linked("Earlier"))
  expect pinned_as([plain, own], linked("Now")) == own.id()
  expect pinned_as([plain], linked("Now")) == plain.id()
  expect pinned_as([own], plain) is none
}

test "taking off one of two pins with the same words leaves the other" {
  (plain, own) = (Pin { line: "Same" }, linked("Same"))
  expect Cues([plain, own]).without(own.id()).pins() == [plain]
  expect Cues([plain, own]).without(plain.id()).pins() == [own]
}

test "pins read back as they were saved" (pins: List<Pin>) {
  expect json.decode<Cues>(json.encode(Cues(pins))).pins() == pins
}

test "a sheet that was saved before there were links opens as it was" (lines: List<Text>) {
  saved = json.decode<Cues>("\{\"lines\":{json.encode(lines)}}")
  expect saved.pins() == lines.map(line => Pin { line })
}
