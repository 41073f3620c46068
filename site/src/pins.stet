// The lines on the cue sheet, how they keep up with a match, and how they're saved.
import json { Json }
import ./facts { Fact, FactId, facts_in }
import ./league { Fixture, Game }
import ./matchday { Match, Stage }
import ./rarity { Odds }
import ./sentences { say, speaks_in_the_present }

// Ties a pinned line to the match that it was pinned from, and to what it says of that match.
pub data Link {
  fixture: Fixture,
  fact: FactId,
  is_out_of_date: Bool = false,  // The fact doesn't hold at the latest score.
}

pub Link is Json

// Ties a line that keeps its words to its fact, so that its club's match can mark it.
pub data Watch {
  fact: FactId,
  is_out_of_date: Bool = false,  // The match is over, and has ended the fact or changed its words.
}

pub Watch is Json

pub data Pin { line: Text, link: Link? = none, watch: Watch? = none }
  where link is none or watch is none

pub fn pin_for(fact: Fact, open: Match?) -> Pin {
  claim result.line == say(fact)
  claim (result.link is none) == (open?.score() is none)
  claim if result.link is some(link) {
    link.fixture == open?.fixture and link.fact == fact.id() and not link.is_out_of_date
  }

  claim if result.watch is some(watch) { watch.fact == fact.id() and not watch.is_out_of_date }

  line = say(fact)
  if open is some(known) and known.has_kicked_off() {
    Pin { line, link: Link { fixture: known.fixture, fact: fact.id() } }
  } else if speaks_in_the_present(fact) {
    Pin { line, watch: Watch { fact: fact.id() } }
  } else {
    Pin { line }
  }
}

// A linked pin is the same pin however it reads, so two pins may have the same words.
pub type PinId = plain(Text) | linked(Fixture, FactId)

pub fn Pin.id(self) -> PinId {
  if @link is some(link) { :linked(link.fixture, link.fact) } else { :plain(@line) }
}

// The pin that a listed line's button stands for: its own, or else one with the same words.
pub fn pinned_as(pins: [Pin], listed: Pin) -> PinId? {
  if pins.any(pin => pin.id() == listed.id()) { return listed.id() }
  pins.first_where(pin => pin.line == listed.line)?.id()
}

// The pins as they read while this match is followed.
pub fn kept_up(pins: [Pin], followed: Match?, finished: [Game], odds: Odds) -> List<Pin> {
  // No score adds a pin, takes one off, or moves one.
  claim result.size == pins.size and every at in 0..pins.size { result[at].id() == pins[at].id() }

  // Nothing changes until kick-off. Then only a line from this match is reworded, and the only
  // others that gain or lose a mark are about one of its clubs.
  claim every at in 0..pins.size {
    if followed is some(now) and now.score() is not none {
      if pins[at].link?.fixture == now.fixture {
        is_kept_up(pins[at], result[at], now.added_to(finished), odds)
      } else if pins[at].watch is some(watch)
          and (watch.fact.scope.team == now.fixture.home
            or watch.fact.scope.team == now.fixture.away) {
        result[at].line == pins[at].line
          and result[at].watch?.fact == watch.fact
          and result[at].is_out_of_date()
            == (now.stage is :full_time(_)
              and not can_be_said(pins[at].line, watch.fact, now.added_to(finished), odds))
      } else {
        result[at] == pins[at]
      }
    } else {
      result[at] == pins[at]
    }
  }

  known = followed else return pins
  if not pins.any(pin => pin.follows(known)) { return pins }
  games = known.added_to(finished)
  pins.map(pin => if pin.follows(known) { pin.updated(known.stage, games, odds) } else { pin })
}

// If the pin's fact is true of these games, it reads as that fact's sentence. If not, it keeps its
// words and is marked.
pub spec fn is_kept_up(was: Pin, now: Pin, games: [Game], odds: Odds) -> Bool {
  if now.is_out_of_date() {
    now.line == was.line and every fact: Fact { not is_about(was.link?.fact, fact, games, odds) }
  } else {
    can_be_said(now.line, was.link?.fact, games, odds)
  }
}

// The fact with this id is true of these games, and these are its words.
spec fn can_be_said(line: Text, id: FactId?, games: [Game], odds: Odds) -> Bool {
  any fact: Fact { is_about(id, fact, games, odds) and line == say(fact) }
}

spec fn is_about(id: FactId?, fact: Fact, games: [Game], odds: Odds) -> Bool {
  id == fact.id() and fact.is_drawn_from(games) and fact.is_rated_by(odds)
}

fn Pin.follows(self, followed: Match) -> Bool {
  (fixture, club) = (followed.fixture, @watch?.fact.scope.team)
  followed.has_kicked_off()
    and (@link?.fixture == fixture or club == fixture.home or club == fixture.away)
}

fn Pin.updated(self, stage: Stage, games: [Game], odds: Odds) -> Pin {
  claim result.id() == @id() and if @link is not none { is_kept_up(self, result, games, odds) }

  if @link is some(link) {
    words = words_for(link.fact, games, odds)
    return Pin { line: words else @line, link: Link { ..link, is_out_of_date: words is none } }
  }

  watch = @watch else return self
  is_out_of_date = stage is :full_time(_) and words_for(watch.fact, games, odds) != @line
  Pin { line: @line, watch: Watch { ..watch, is_out_of_date } }
}

// This doesn't go by the list, which leaves out facts that are still true.
fn words_for(id: FactId, games: [Game], odds: Odds) -> Text? {
  facts_in(games, id.scope, [id.topic], odds).first().map(say)
}

pub fn Pin.is_out_of_date(self) -> Bool {
  @link?.is_out_of_date == true or @watch?.is_out_of_date == true
}

// The sheet's mark doesn't reach the clipboard, so there the words have to carry it.
pub fn Pin.as_copied(self) -> Text {
  if @is_out_of_date() { "OUT OF DATE: {@line}" } else { @line }
}

// Each line's link and watch are at the same place in their lists. They're saved apart so that a
// page from before there were such things, which may still be open in another tab, can read the
// rest.
pub data Cues { lines: List<Text> = [], links: List<Link?> = [], watches: List<Watch?> = [] }
pub Cues is Json

pub fn Cues.new(pins: [Pin]) -> Cues {
  claim result.pins() == pins

  Cues {
    lines: pins.map(pin => pin.line),
    links: pins.map(pin => pin.link),
    watches: pins.map(pin => pin.watch),
  }
}

pub fn Cues.pins(self) -> List<Pin> {
  // A sheet from before there were links has every line as it was, and none of them is linked.
  claim result.size == @lines.size and every at in 0..@lines.size { result[at].line == @lines[at] }
  claim if @links.is_empty() {
    every pin in result { pin.link is none }
  }

  // One from before there were watches has the links that it had, and no line that's watched.
  claim every at in 0..min(@lines.size, @links.size) { result[at].link == @links[at] }
  claim if @watches.is_empty() {
    every pin in result { pin.watch is none }
  }

  List.filled_by(@lines.size, i => {
    (link, watch) = (@links.get(i) else none, @watches.get(i) else none)
    Pin { line: @lines[i], link, watch: if link is none { watch } else { none } }
  })
}

pub fn Cues.with_pin(self, pin: Pin) -> Cues {
  spec is_there = any other in @pins() { other.id() == pin.id() or other.line == pin.line }
  claim result.pins() == (if is_there { @pins() } else { @pins() + [pin] })

  pins = @pins()
  if pinned_as(pins, pin) is none { Cues(pins + [pin]) } else { self }
}

pub fn Cues.without(self, id: PinId) -> Cues {
  claim result.pins() == @pins().filter(pin => pin.id() != id)

  Cues(@pins().filter(pin => pin.id() != id))
}
