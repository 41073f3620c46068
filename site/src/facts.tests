import ./samples { corvale, fact_about, in_play, with_form }

fn label(topic: Topic, form: Str, seasons: Seasons) -> Text {
  label_in(with_form(form), topic, seasons: seasons)
}

fn label_in(games: [Game], topic: Topic, seasons: Seasons = Seasons {}) -> Text {
  fact_about(topic, games, scope: Scope { ..corvale, seasons }).label() else ""
}

// The label over all the seasons, and over a span of them.
fn labels(topic: Topic, form: Str) -> (Text, Text) {
  (label(topic, form, Seasons {}), label(topic, form, Seasons.between(1995, 2003)))
}

test "a label says whether a best is shared, and whether it's only the best of a span" {
  expect labels(:streak(:won), "LWWLWWW") == ("Outright record", "Unmatched in this span")
  expect labels(:streak(:won), "LWWWLWWW") == ("Equals record", "Joint top in this span")
}

test "a mark that an earlier one bettered has no label, even if it has been equaled since" {
  expect labels(:streak(:won), "WWWWLWWW") == ("", "")
  expect labels(:streak(:won), "WWWWLWWWLWWW") == ("", "")
}

test "nor has a first, or a run with no other game to set it against" {
  expect labels(:first(:winless), "WLLLW") == ("", "")
  expect labels(:streak(:won), "WWW") == ("", "")
}

test "an opening run of three leaves a record as the longest known, and a span's label as it is" {
  expect labels(:streak(:won), "WWWLWWWW") == ("Longest known", "Unmatched in this span")
  expect label(:longest(:won), "WWWLWWWWL", Seasons {}) == "Longest known"
  expect label(:streak(:won), "WWWLWWWW", Seasons { to: 2003 }) == "Unmatched in this span"
  expect label(:streak(:won), "WWLWWWW", Seasons {}) == "Outright record"
  expect label(:streak(:won), "WWWLWWW", Seasons {}) == "Equals record"
  expect label(:longest(:won), "WWWWLWWW", Seasons {}) == "Outright record"
}

test "in play a label gains its own hedge, unless the line is settled" {
  expect label_in(in_play(with_form("LWWLWWW")), :streak(:won)) == "Outright record, if it stays"
  expect label_in(in_play(with_form("LWLW")), :latest(:goals_scored))
    == "Equals record, if it stays"
  expect label_in(in_play(with_form("LWWLWWW")), :streak(:scored)) == "Outright record"
  expect label_in(in_play(with_form("WWWWLWWW")), :streak(:won)) == ""
}
