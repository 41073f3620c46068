fn read_query(address: Str) -> Selection {
  pairs = (address.cut('?').1 else "").split('&').list()
  selection_from(
    name => pairs.filter_map(pair => pair.strip_prefix("{name}=").map(it => "{it}")).first()
  )
}

test "a selection is read back from its address" (selection: Selection) {
  is_possible = selection.team is none or selection.team != selection.opponent
  expect (read_query("{address_of(selection)}") == selection) == is_possible
}

test "nonsense in an address selects nothing" {
  expect read_query("?team=nobody&venue=moon&from=1066&to=soon") == Selection {}
  expect read_query("?team=corvale&opponent=corvale") == Selection { team: :corvale }
  expect read_query("?from=2005&to=1999").seasons == Seasons { from: 1999, to: 2005 }
}
