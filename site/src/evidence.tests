import ./facts { facts_in }
import ./findings { Topic }
import ./rarity { Odds }
import ./samples { with_form }
import ./scope { Scope }

fn shown(topic: Topic, form: Str) -> List<Text> {
  games = with_form(form)
  fact = facts_in(games, Scope { team: :corvale }, [topic], Odds(games))[0]
  exhibits(fact).map(exhibit => {
    ids = exhibit.games.map(game => "{game.match_id}").join(" ")
    "{title(fact, exhibit.role)}, {exhibit.size_words()}: {ids}"
  })
}

test "a streak comes with the game before it, and its last equal and better" {
  expect shown(:streak(:won), "WWWLWWDWW") == [
    "The run, 2 matches: 7 8",
    "Just before, 1 match: 6",
    "Last to equal it, 2 matches: 4 5",
    "Last to better it, at least 3 matches: 0 1 2",
  ]
}

test "a first comes with its gap and the last time" {
  expect shown(:first(:winless), "WLDW")
    == ["The gap, 2 matches: 1 2", "The match, 1 match: 3", "The last time, 1 match: 0"]
}
