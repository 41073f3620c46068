// The cue sheet as it's saved in the browser.
import json { Json }
import ./facts { FactId }
import ./league { Fixture }
import ./pins { Pin, PinId, pinned_as }

// Each pin has the same place in all three lists, and a fixed one is only in the first. They're
// saved apart so that an older page, which may still be open in another tab, can read the lists
// that it knows.
pub data Cues {
  lines: List<Text> = [],
  keeps_up: List<SavedKeepsUp?> = [],
  mark_only: List<SavedMarkOnly?> = [],
}

pub Cues is Json { keeps_up as "links", mark_only as "watches" }

pub data SavedKeepsUp { fixture: Fixture, fact: FactId, is_out_of_date: Bool = false }
pub SavedKeepsUp is Json

pub data SavedMarkOnly { fact: FactId, is_out_of_date: Bool = false }
pub SavedMarkOnly is Json

pub fn Cues.new(pins: [Pin]) -> Cues {
  claim result.pins() == pins

  Cues {
    lines: pins.map(pin => pin.line),
    keeps_up: pins.map(pin => saved_if_keeps_up(pin)),
    mark_only: pins.map(pin => saved_if_mark_only(pin)),
  }
}

fn saved_if_keeps_up(pin: Pin) -> SavedKeepsUp? {
  :keeps_up(fixture, fact) = pin.sort else return none
  SavedKeepsUp { fixture, fact, is_out_of_date: pin.is_out_of_date }
}

fn saved_if_mark_only(pin: Pin) -> SavedMarkOnly? {
  :mark_only(fact) = pin.sort else return none
  SavedMarkOnly { fact, is_out_of_date: pin.is_out_of_date }
}

pub fn Cues.pins(self) -> List<Pin> {
  // A sheet from before lines could keep up has every line as it was, and none of them keeps up.
  claim result.size == @lines.size and every at in 0..@lines.size { result[at].line == @lines[at] }
  claim if @keeps_up.is_empty() {
    every pin in result { pin.sort is not :keeps_up(_, _) }
  }

  // One from before the others could be marked has just the lines that kept up, with their marks,
  // and no match marks another.
  claim every at in 0..min(@lines.size, @keeps_up.size) {
    match @keeps_up[at] {
      some(saved) => result[at].sort == :keeps_up(saved.fixture, saved.fact)
        and result[at].is_out_of_date == saved.is_out_of_date
      none => result[at].sort is not :keeps_up(_, _)
    }
  }

  claim if @mark_only.is_empty() {
    every pin in result { pin.sort is not :mark_only(_) }
  }

  List.filled_by(@lines.size, at => @pin_at(at))
}

fn Cues.pin_at(self, at: Size) -> Pin {
  line = @lines[at]
  if @keeps_up.get(at) is some(some(SavedKeepsUp { fixture, fact, is_out_of_date })) {
    Pin { line, sort: :keeps_up(fixture, fact), is_out_of_date }
  } else if @mark_only.get(at) is some(some(SavedMarkOnly { fact, is_out_of_date })) {
    Pin { line, sort: :mark_only(fact), is_out_of_date }
  } else {
    Pin { line }
  }
}

pub fn Cues.with_pin(self, pin: Pin) -> Cues {
  spec is_there = any other in @pins() { other.id() == pin.id() or other.line == pin.line }
  claim result.pins() == (if is_there { @pins() } else { @pins() + [pin] })

  pins = @pins()
  if pinned_as(pins, pin) is none { Cues(pins + [pin]) } else { self }
}

pub fn Cues.without(self, id: PinId) -> Cues {
  claim result.pins() == @pins().filter(pin => pin.id() != id)

  Cues(@pins().filter(pin => pin.id() != id))
}
