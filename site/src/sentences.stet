// Writes a fact as a sentence. The parts that a listener relies on are kept apart from the words
// that join them, so that claims can be made about them and the page can style them.
import ./facts { Fact }
import ./feats { Feat, Measure }
import ./league { Club, current_season, long_date }
import ./scope { Condition, has_no_earlier_match }
import ./wording

pub type Part =
  | words(Text)
  | team(Club)
  | count(Int)
  | condition(Condition)
  | at_least
  | joint
  | opening_run(Int)
  | if_it_stays(home: u8, away: u8)

pub fn Part.text(self) -> Text {
  match self {
    :words(words) => words
    :team(club) => club.title
    :count(count) => "{count}"
    :condition(condition) => wording.condition_words(condition)
    :at_least => "at least "
    :joint => "joint-"
    :opening_run(count) => "though the data opens with a run of at least {count}"
    :if_it_stays(home, away) => "If it stays {home}–{away}"
  }
}

// What a listener hears as a hedge. The ranking has its own count, which has to agree with this.
pub spec fn Part.is_hedge(self) -> Bool {
  self is :condition(_) | :at_least | :joint | :opening_run(_) | :if_it_stays(_, _)
}

pub fn say(fact: Fact) -> Text { sentence(fact).map(part => part.text()).join("") }

pub fn sentence(fact: Fact) -> List<Part> {
  claim every club: Club { result.has(:team(club)) == (club == fact.scope.team) }
  claim every condition: Condition {
    result.has(:condition(condition)) == fact.scope.conditions().has(condition)
  }

  claim every count: Int {
    result.has(:count(count))
      == (fact.finding.topic.contest() is :run(_) and count == fact.counted().size)
  }

  claim result.has(:at_least)
    == (fact.finding.topic.contest() is :run(_)
      and fact.finding.mark.from == 0
      and not has_no_earlier_match(fact.scope))
  claim result.has(:joint)
    == (fact.finding.equal is not none and fact.finding.topic is not :first(_))
  claim every count: Int {
    result.has(:opening_run(count)) == (fact.opening_run()?.size == count)
  }

  spec score = fact.latest_game().home_first()
  claim result.has(:if_it_stays(score.0, score.1)) == fact.is_provisional()
  claim every part in result {
    if part is :if_it_stays(home, away) { (home, away) == score }
  }

  claim result.count(part => part.is_hedge()) == fact.hedges()

  (opening, middle) = stated_conditions(fact)
  (start, end) = halves(fact)
  opening + subject(fact) + start + middle + end + doubt(fact) + words(".")
}

// The team, and whatever leads up to it while the match is in play.
fn subject(fact: Fact) -> List<Part> {
  claim every part: Part {
    if part is not :words(_) {
      result.has(part)
        == (part == :team(fact.scope.team)
          or (part is :if_it_stays(at_home, visiting)
            and fact.is_provisional()
            and fact.latest_game().home_first() == (at_home, visiting)))
    }
  }

  claim result.count(part => part.is_hedge()) == Int(fact.is_provisional())

  (home, away) = fact.latest_game().home_first()
  hedge: List<Part> = if fact.is_provisional() {
    [:if_it_stays(home, away), :words(", ")]
  } else {
    []
  }

  hedge + words(lead_in(fact)) + [Part.team(fact.scope.team)]
}

fn lead_in(fact: Fact) -> Text {
  if not fact.is_in_play() { return "" }
  this_is = if fact.is_provisional() { "this will be" } else { "This is" }
  match fact.finding.topic {
    :first(_) => "{this_is} the first time{ever(fact)} "
    :latest(_) => "{this_is} "
    else => ""
  }
}

// A span of seasons opens the sentence, and the other conditions go in the middle.
fn stated_conditions(fact: Fact) -> (List<Part>, List<Part>) {
  claim every part: Part {
    if part is not :words(_) {
      (result.0.has(part) or result.1.has(part))
        == (part is :condition(stated) and fact.scope.conditions().has(stated))
    }
  }

  claim result.0.count(part => part.is_hedge()) + result.1.count(part => part.is_hedge())
    == fact.scope.conditions().size

  // "When it closed in 2001 against Fennick" would mislead, so there the opponent comes first.
  var conditions = fact.scope.conditions()
  if closing_year(fact) is not none { conditions.reverse() }

  var opening = List<Part>(), middle = List<Part>()
  for condition in conditions {
    if condition is :during(_) {
      opening.extend([:condition(condition), :words(", ")])
    } else {
      middle.extend([:words(" "), :condition(condition)])
      if condition is :at(_) and closing_year(fact) is some(year) {
        middle.push(:words(" when it closed in {year}"))
      }
    }
  }

  (opening, middle)
}

// What goes before a sentence's conditions, and what goes after them.
type Halves = (List<Part>, List<Part>)

fn halves(fact: Fact) -> Halves {
  // Besides plain words, they have just a run's count, and any "at least" or "joint".
  claim every part: Part {
    if part is not :words(_) {
      (result.0.has(part) or result.1.has(part))
        == ((fact.finding.topic.contest() is :run(_) and count(fact).has(part))
          or at_least(fact).has(part)
          or joint(fact).has(part))
    }
  }

  claim result.0.count(part => part.is_hedge()) + result.1.count(part => part.is_hedge())
    == at_least(fact).size + joint(fact).size

  match fact.finding.topic {
    :streak(feat) => streak(fact, feat)
    :first(feat) => first(fact, feat)
    :longest(feat) => longest(fact, feat)
    :latest(measure) | :biggest(measure) => single(fact, measure)
  }
}

// Corvale have won their last 5 matches at home, their longest such run since 4 March 2006.
fn streak(fact: Fact, feat: Feat) -> Halves {
  start = words(" {have(fact)} {wording.streak_verb(feat)} ")
    + at_least(fact)
    + words("their last ")
    + count(fact)
    + words(" matches")
  (start, words(", their ") + joint(fact) + words("longest such run {reach(fact)}"))
}

fn have(fact: Fact) -> Str {
  if fact.is_provisional() { return "will have" }
  if fact.is_in_play() { return "have now" }
  if speaks_in_the_present(fact) { "have" } else { "had" }
}

// Corvale's 2–1 win over Fennick on 2 January 2027 was the first time they had won at home since
// 4 March 2026, ending a run of 9 such matches without a win.
fn first(fact: Fact, feat: Feat) -> Halves {
  since = if fact.game_before() is some(game) { " since {long_date(game.date)}" } else { "" }
  such = if fact.scope.opponent is none and fact.scope.venue == :anywhere { "" } else { " such" }
  link = if fact.is_in_play() {
    " have"
  } else {
    "’s {match_words(fact)} was the first time{ever(fact)} they had"
  }

  start = words("{link} {wording.ending_verb(feat)}")
  end = words("{since}, ending a run of ")
    + at_least(fact)
    + count(fact)
    + words("{such} {wording.run_noun(feat)}")
  (start, end)
}

// A first with no last time is the first in all the games.
fn ever(fact: Fact) -> Text {
  if fact.game_before() is none { " {all_time(fact)}" } else { "" }
}

// Corvale's longest run of wins at home on record is 11, from 4 March 2006 to 2 December 2006.
fn longest(fact: Fact, feat: Feat) -> Halves {
  (from, to) = (long_date(fact.counted()[0].date), long_date(fact.last_game().date))
  start = words("’s ") + joint(fact) + words("longest run of {wording.run_noun(feat)}")
  end = words(" {all_time(fact)} {if speaks_in_the_present(fact) { "is" } else { "was" }} ")
    + at_least(fact)
    + count(fact)
    + words(", from {from} to {to}")
  (start, end)
}

// Corvale's 6–0 win over Fennick on 2 January 2027 was their highest score at home on record.
fn single(fact: Fact, measure: Measure) -> Halves {
  crowd = if measure == :crowd {
    ", watched by {fact.finding.mark.size.with_commas()},"
  } else {
    ""
  }

  still_stands = speaks_in_the_present(fact)
  link = if fact.last_game().is_in_play {
    "’s "
  } else {
    "’s {match_words(fact)}{crowd} {if still_stands { "is still" } else { "was" }} their "
  }

  start = words(link) + joint(fact) + words(wording.superlative(measure))
  (start, words(" {reach(fact)}"))
}

fn words(text: Str) -> List<Part> { [:words(text)] }

fn count(fact: Fact) -> List<Part> { [:count(fact.finding.mark.size)] }

fn at_least(fact: Fact) -> List<Part> {
  if fact.is_open_ended(fact.finding.mark) { [:at_least] } else { [] }
}

fn joint(fact: Fact) -> List<Part> {
  if fact.is_shared() { [:joint] } else { [] }
}

fn doubt(fact: Fact) -> List<Part> {
  if fact.opening_run() is some(run) { [:words(", "), :opening_run(run.size)] } else { [] }
}

// With no match in play, its sentence says "have", "is" or "is still", and not "had" or "was".
pub fn speaks_in_the_present(fact: Fact) -> Bool {
  fact.finding.topic is :streak(_) | :longest(_) | :biggest(_)
    and fact.scope.seasons.to == current_season
    and closing_year(fact) is none
}

// When a streak's ground closed, if the selected seasons go past its last.
fn closing_year(fact: Fact) -> Int? {
  (:streak(_), :at(ground)) = (fact.finding.topic, fact.scope.venue) else return none
  year = try ground.closed()
  if fact.scope.seasons.to >= year { year } else { none }
}

// An opponent that's a condition gets named later in the sentence.
fn match_words(fact: Fact) -> Text {
  game = fact.last_game()
  "{wording.result_words(game, fact.scope.opponent is none)} on {long_date(game.date)}"
}

// How far back you have to go to find something better.
fn reach(fact: Fact) -> Text {
  better = fact.finding.better else return all_time(fact)
  "since {long_date(fact.games[better.to - 1].date)}"
}

fn all_time(fact: Fact) -> Text {
  if fact.scope.seasons.are_the_record() { "on record" } else { "in that span" }
}
