fn look_up(address: Str, name: Str) -> Text? {
  pairs = (address.cut('?').1 else "").split('&').list()
  pairs.filter_map(pair => pair.strip_prefix("{name}=").map(it => "{it}")).first()
}

fn read_query(address: Str) -> Selection { selection_from(name => look_up(address, name)) }

fn read_match(address: Str) -> Match? { match_from(name => look_up(address, name)) }

fn read_open_match(address: Str) -> Match? { open_match_from(name => look_up(address, name)) }

test "a selection is read back from its address" (selection: Selection) {
  is_possible = selection.team is none or selection.team != selection.opponent
  expect (read_query("{address_of(selection)}") == selection) == is_possible
}

test "nonsense in an address selects nothing" {
  expect read_query("?team=nobody&venue=moon&from=1066&to=soon") == Selection {}
  expect read_query("?team=corvale&opponent=corvale") == Selection { team: :corvale }
  expect read_query("?from=2005&to=1999").seasons == Seasons { from: 1999, to: 2005 }
}

test "a match is read back from its address, and leaves the selection as it is" (
  stage: Stage,
  is_open: Bool,
) {
  for fixture in next_fixtures() {
    current = Match { fixture, stage }
    for selection in [head_to_head(fixture), Selection { team: fixture.home }] {
      address = "{address_with(selection, current, is_open)}"
      expect read_match(address) == current and read_query(address) == selection
      expect (read_open_match(address) == current) == (is_open and selection.opponent is not none)
    }
  }
}

test "a nonsensical score or stage means before kick-off" {
  start = "?match=corvale&stage={each("in_play", "full_time")}"
  expect read_match("{start}&score=30-0")?.score() == Score { home: 30 }
  for score in [
    "", "1", "1-", "-1", "31-0", "0-31", "256-0", "-1-0", "+1-0", "1-0-0", "1.5-0", "a-b",
  ] {
    expect read_match("{start}&score={score}")?.stage == :before_kick_off
  }

  expect read_match(start)?.stage == :before_kick_off
  expect read_match("?match=corvale&stage=tea&score=1-0")?.stage == :before_kick_off
}

test "a match that isn't in the next round is ignored" {
  for address in ["?team=corvale", "?match=nobody", "?match=fennick&stage=in_play&score=1-0"] {
    expect read_match(address) is none
  }
}
