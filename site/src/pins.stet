// The lines on the cue sheet, and what a match does to them. Their saved form is in cues.stet.
import ./facts { Fact, FactId, facts_in }
import ./league { Fixture, Game }
import ./matchday { Match, Stage }
import ./rarity { Odds }
import ./sentences { say, speaks_in_the_present }

pub type Sort =
  // It was pinned from this fixture's open match after kick-off, and is reworded as that goes on.
  // While its fact doesn't hold, it keeps its last words and is marked.
  | keeps_up(Fixture, FactId)
  // It's any other line that speaks in the present. It keeps its words, and is marked at full time
  // of its club's match if that has ended its fact or changed the words for it.
  | mark_only(FactId)
  // It speaks in the past, or was saved with only its words. No match rewords it or marks it.
  | fixed

pub data Pin { line: Text, sort: Sort = :fixed, is_out_of_date: Bool = false }
  where sort != :fixed or not is_out_of_date

pub fn pin_for(fact: Fact, open: Match?) -> Pin {
  claim result.line == say(fact) and not result.is_out_of_date
  claim (result.sort is :keeps_up(_, _)) == (open?.score() is not none)
  claim if result.sort is :keeps_up(fixture, id) { fixture == open?.fixture and id == fact.id() }
  claim if result.sort is :mark_only(id) { id == fact.id() }

  sort: Sort = match open {
    some(followed) if followed.has_kicked_off() => :keeps_up(followed.fixture, fact.id())
    else => if speaks_in_the_present(fact) { :mark_only(fact.id()) } else { :fixed }
  }

  Pin { line: say(fact), sort }
}

// The sheet's mark doesn't reach the clipboard, so there the words have to carry it.
pub fn Pin.as_copied(self) -> Text {
  if @is_out_of_date { "OUT OF DATE: {@line}" } else { @line }
}

// One that keeps up is the same pin however it reads, so two pins may have the same words.
pub type PinId = by_words(Text) | by_fact(Fixture, FactId)

pub fn Pin.id(self) -> PinId {
  if @sort is :keeps_up(fixture, fact) { :by_fact(fixture, fact) } else { :by_words(@line) }
}

// The pin that a listed line's button stands for: its own, or else one with the same words.
pub fn pinned_as(pins: [Pin], listed: Pin) -> PinId? {
  if pins.any(pin => pin.id() == listed.id()) { return listed.id() }
  pins.first_where(pin => pin.line == listed.line)?.id()
}

// The pins as they read, and as they're marked, at this match's score and stage.
pub fn updated(pins: [Pin], current: Match?, finished: [Game], odds: Odds) -> List<Pin> {
  // No score adds a pin, takes one off, or moves one.
  claim result.size == pins.size and every at in 0..pins.size { result[at].id() == pins[at].id() }

  // Nothing changes until kick-off, and from then on each pin goes by the rule for its sort.
  claim if current?.score() is none { result == pins }
  claim if current is some(followed) and followed.score() is not none {
    every at in 0..pins.size {
      obeys_its_sort(pins[at], result[at], followed, finished, odds)
    }
  }

  known = current else return pins
  if not known.has_kicked_off() or not pins.any(pin => pin.goes_by(known.fixture)) { return pins }
  games = known.added_to(finished)
  pins.map(pin => if pin.goes_by(known.fixture) { pin.at(known.stage, games, odds) } else { pin })
}

// Whether this fixture's match is the one that can change the pin.
fn Pin.goes_by(self, fixture: Fixture) -> Bool {
  match @sort {
    :keeps_up(own, _) => own == fixture
    :mark_only(fact) => fact.scope.team == fixture.home or fact.scope.team == fixture.away
    :fixed => false
  }
}

// The pin at a stage of the match that it goes by, which is the last of `games`.
fn Pin.at(self, stage: Stage, games: [Game], odds: Odds) -> Pin {
  claim result.id() == @id()
  claim if @sort is :keeps_up(_, fact) { is_kept_up(self, result, fact, games, odds) }

  match @sort {
    :keeps_up(_, fact) => {
      words = words_for(fact, games, odds)
      Pin { ..self, line: words else @line, is_out_of_date: words is none }
    }
    :mark_only(fact) => {
      is_overtaken = stage is :full_time(_) and words_for(fact, games, odds) != @line
      Pin { ..self, is_out_of_date: is_overtaken }
    }
    :fixed => self
  }
}

// This doesn't go by the list, which leaves out facts that are still true.
fn words_for(id: FactId, games: [Game], odds: Odds) -> Text? {
  facts_in(games, id.scope, [id.topic], odds).first().map(say)
}

// Only a line from the followed match is reworded, and the only others that gain or lose a mark are
// about one of its clubs.
pub spec fn obeys_its_sort(
  was: Pin,
  now: Pin,
  followed: Match,
  finished: [Game],
  odds: Odds,
) -> Bool {
  (fixture, games) = (followed.fixture, followed.added_to(finished))
  now.sort == was.sort and match was.sort {
    :keeps_up(own, id) if own == fixture => is_kept_up(was, now, id, games, odds)
    :mark_only(id) if id.scope.team == fixture.home or id.scope.team == fixture.away =>
      is_only_marked(was, now, id, followed.stage, games, odds)
    else => now == was
  }
}

// If its fact is true of these games, it reads as that fact's sentence. If not, it keeps its words
// and is marked.
spec fn is_kept_up(was: Pin, now: Pin, id: FactId, games: [Game], odds: Odds) -> Bool {
  if now.is_out_of_date {
    now.line == was.line and every fact: Fact { not is_about(id, fact, games, odds) }
  } else {
    can_be_said(now.line, id, games, odds)
  }
}

// It keeps its words, and is marked just when the match is over and they can no longer be said.
spec fn is_only_marked(
  was: Pin,
  now: Pin,
  id: FactId,
  stage: Stage,
  games: [Game],
  odds: Odds,
) -> Bool {
  now.line == was.line
    and now.is_out_of_date
      == (stage is :full_time(_) and not can_be_said(was.line, id, games, odds))
}

// The fact with this id is true of these games, and these are its words.
spec fn can_be_said(line: Text, id: FactId, games: [Game], odds: Odds) -> Bool {
  any fact: Fact { is_about(id, fact, games, odds) and line == say(fact) }
}

spec fn is_about(id: FactId, fact: Fact, games: [Game], odds: Odds) -> Bool {
  id == fact.id() and fact.is_drawn_from(games) and fact.is_rated_by(odds)
}
