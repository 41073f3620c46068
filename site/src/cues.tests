import ./samples { keeping_up }

test "taking off one of two pins with the same words leaves the other" {
  (fixed, own) = (Pin { line: "Same" }, keeping_up("Same"))
  expect Cues([fixed, own]).without(own.id()).pins() == [fixed]
  expect Cues([fixed, own]).without(fixed.id()).pins() == [own]
}

test "pins read back as they were saved" (pins: List<Pin>) {
  expect json.decode<Cues>(json.encode(Cues(pins))).pins() == pins
}

test "a sheet that was saved before lines could keep up opens as it was" (lines: List<Text>) {
  saved = json.decode<Cues>("\{\"lines\":{json.encode(lines)}}")
  expect saved.pins() == lines.map(line => Pin { line })
}

test "and so does one that was saved before the others could be marked" {
  link = `{"fixture":{"home":"glasshaven","away":"elmsworth"},"fact":{"scope":{"team":"elmsworth",`
    + `"venue":"away","seasons":{"from":1987,"to":2026}},"topic":{"streak":"lost"}},`
    + `"is_out_of_date":true}`
  saved = json.decode<Cues>(`{"lines":["Plain","Marked"],"links":[null,` + link + "]}")
  expect saved.pins().map(pin => pin.as_copied()) == ["Plain", "OUT OF DATE: Marked"]
  expect saved.pins().map(pin => pin.id()) == [:by_words("Plain"), keeping_up("Marked").id()]
}
