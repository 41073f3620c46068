import ./findings { Topic }
import ./samples { fact_about, with_form, with_scores }

fn shown(topic: Topic, form: Str) -> List<Text> { described(fact_about(topic, with_form(form))) }

fn described(fact: Fact) -> List<Text> {
  exhibits(fact).map(exhibit => {
    ids = exhibit.games.map(game => "{game.match_id}").join(" ")
    "{title(fact, exhibit.role)}, {exhibit.size_words()}: {ids}"
  })
}

test "a streak comes with the game before it, and its last equal and better" {
  expect shown(:streak(:won), "WWWLWWDWW") == [
    "The run, 2 matches: 7 8",
    "Just before, 1 match: 6",
    "Last to equal it, 2 matches: 4 5",
    "Last to better it, at least 3 matches: 0 1 2",
  ]
}

test "a first comes with its gap and the last time" {
  expect shown(:first(:winless), "WLDW")
    == ["The gap, 2 matches: 1 2", "The match, 1 match: 3", "The last time, 1 match: 0"]
}

test "a first also has the last gap that was as long, and the last that was longer" {
  expect shown(:first(:winless), "LLLWLDWDLW") == [
    "The gap, 2 matches: 7 8",
    "The match, 1 match: 9",
    "The last time, 1 match: 6",
    "Last equal gap, 2 matches: 4 5",
    "Last longer gap, at least 3 matches: 0 1 2",
  ]
}

test "a run from the start of the data has nothing before it, and is at least that long" {
  expect shown(:first(:winless), "LDW")
    == ["The gap, at least 2 matches: 0 1", "The match, 1 match: 2"]
  expect shown(:longest(:won), "WWLWWL") == [
    "The run, 2 matches: 3 4",
    "Just before, 1 match: 2",
    "Last to equal it, at least 2 matches: 0 1",
  ]
}

test "a big match comes with its last equal and better, and isn't a run" {
  games = with_scores([(5, 0), (3, 0), (1, 0), (4, 1)])
  expect described(fact_about(:latest(:winning_margin), games))
    == ["The match, 1 match: 3", "Last to equal it, 1 match: 1", "Last to better it, 1 match: 0"]
}

test "each match is lit in its own group's role, and the rest aren't lit" {
  roles = roles_by_match(exhibits(fact_about(:first(:winless), with_form("LLLWLDWDLW"))))
  expect List.filled_by(10, id => "{roles.get(id)?.name else "-"}").join(" ")
    == "better better better - equal equal before proof proof ending"
}

test "a record that's in doubt comes with the opening run" {
  expect shown(:streak(:won), "WWWLWWWW") == [
    "The run, 4 matches: 4 5 6 7",
    "Just before, 1 match: 3",
    "The opening run, at least 3 matches: 0 1 2",
  ]
}
