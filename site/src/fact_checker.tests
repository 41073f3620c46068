// A fact checker that gets only a sentence's text and the league's results, as a listener would.
// It shares no code with the search or the wording, so keep it that way.
import ./league { Club, Game, Ground }

pub fn check_sentence(sentence: Str, all: [Game]) {
  (text, doubt) = sentence.cut_text(", though ")
  games = games_described(text, all)
  expect (doubt else "") == doubt_owed(text, games)
  check_season_names(text)
  expect text.contains("closed") == (text.contains(" their last ") and closure(text) is not none)
  if text.contains(" their last ") {
    check_streak(text, games)
  } else if text.contains(" the first time ") {
    check_first(text, games)
  } else if text.contains("longest run of ") {
    check_longest(text, games)
  } else {
    check_single(text, games)
  }
}

// `all` ends with the match in play, from each side. A line has to be true if that ends as it
// stands, and without "If it stays", after more goals too.
pub fn check_line_in_play(line: Str, all: [Game]) {
  (finished, now) = (all[..all.size - 2], all[all.size - 2])
  hedged = line.strip_prefix("If it stays {now.scored}–{now.conceded}, ")
  more: List<u8> = if hedged is none { [0, 1, 4] } else { [0] }
  for home in more {
    for away in more {
      end = Game { ..now, scored: now.scored + home, conceded: now.conceded + away }
      check_sentence(
        retold(hedged else line, hedged is not none, end),
        finished + [end, end.reversed()],
      )
    }
  }
}

// What a line in play promises that she can say at full time. `end` is the home side's game.
fn retold(line: Str, is_hedged: Bool, end: Game) -> Text {
  (have, this_is) = if is_hedged { ("will have", "this will be") } else { ("have now", "This is") }
  for game in [end, end.reversed()] {
    team = game.team.title
    if line.strip_prefix("{team} {have} ") is some(rest) { return "{team} have {rest}" }
    result = "{team}’s {result_heard(line, game)} on 16 January 2027 was"
    for first in ["the first time", "the first time on record"] {
      if line.strip_prefix("{this_is} {first} {team} have ") is some(rest) {
        return "{result} {first} they had {rest}"
      }
    }

    if is_hedged and line.strip_prefix("this will be {team}’s ") is some(rest) {
      return "{result} their {rest}"
    }
  }

  panic("this isn't worded as a line in play: {line}")
}

fn after(text: Str, marker: Str) -> Str {
  text.cut_text(marker).1 else panic("no '{marker}' in: {text}")
}

fn number_after(text: Str, marker: Str) -> Int {
  rest = after(text, marker)
  digits = (rest.strip_prefix("at least ") else rest).cut(' ').0.cut('/').0
  digits.replace(",", "").to_int() else panic("no number after '{marker}' in: {text}")
}

// The first and last seasons that a sentence counts.
fn span_of(text: Str) -> (Int, Int) {
  var from = 0, to = 9999
  if text.starts_with("Counting from ") { from = number_after(text, "from ") }
  if text.contains(" the end of ") { to = number_after(text, " the end of ") }
  if text.starts_with("Counting only ") {
    from = number_after(text, "only ")
    to = from
  }

  (from, to)
}

pub fn games_described(text: Str, all: [Game]) -> List<Game> {
  (from, to) = span_of(text)
  body = if from == 0 and to == 9999 { text } else { after(text, ", ") }
  team = Club.all.first_where(club => body.starts_with(club.title)) else panic("no team in: {text}")
  opponent = Club.all.first_where(club => body.contains(" against {club.title}"))
  ground = Ground.all.first_where(ground => body.contains(" at {ground.title}"))
  (only_home, only_away) = (body.contains(" at home"), body.contains(" away from home"))
  all.filter(game => {
    game.team == team
      and from <= game.season <= to
      and (opponent is none or opponent == game.opponent)
      and (ground is none or ground == game.ground)
      and (if game.is_home { not only_away } else { not only_home })
  })
}

// In "1999/00", the second year is the one after the first.
fn check_season_names(text: Str) {
  for word in text.split(' ') {
    (year, some(next)) = word.cut('/') else continue
    expect year.to_int().map(it => (it + 1) % 100) == next.replace(",", "").to_int()
  }
}

// The hedges that a listener would hear.
pub fn hedges_heard(text: Str) -> Int {
  phrases: List<Text> = [" at home", " away from home", " against ", "at least ", "joint-"]
  Int(text.starts_with("Counting ") or text.starts_with("As of "))
    + Int(text.starts_with("If it stays "))
    + Ground.all.count(ground => text.contains(" at {ground.title}"))
    + phrases.sum(phrase => text.split_text(phrase).list().size - 1)
}

// A span that's over is spoken of in the past.
fn is_over(text: Str) -> Bool {
  text.contains(" the end of ")
    or (text.starts_with("Counting only ") and not text.starts_with("Counting only 2026/27"))
}

// Only the two new grounds have a first match that's in the books.
fn may_reach_back(text: Str) -> Bool {
  from = span_of(text).0
  if text.contains(" at Beacon Park") { return from > 2009 }
  if text.contains(" at Lantern Field") { return from > 2001 }
  true
}

// How a streak has to name a ground that had closed before the last season that it counts.
fn closure(text: Str) -> Text? {
  for (ground, year) in [("Quayside", 2009), ("Kiln Street", 2001)] {
    if text.contains(" at {ground}") and span_of(text).1 >= year {
      return " at {ground} when it closed in {year}"
    }
  }

  none
}

// Whether a game fits the first of these phrases that's in the text.
fn fits(text: Str, game: Game) -> Bool {
  (us, them) = (game.scored, game.conceded)
  if text.contains("three or more") { return us >= 3 }
  if text.contains("without scoring three") or text.contains("fewer than three") { return us < 3 }
  if text.contains("without scoring") or text.contains("failed to score") { return us == 0 }
  if text.contains("without a win") or text.contains("failed to win") { return us <= them }
  if text.contains("without a draw") or text.contains("avoided a draw") { return us != them }
  if text.contains("without a clean sheet") or text.contains("conceded") { return them > 0 }
  if text.contains("unbeaten") or text.contains("avoided defeat") { return us >= them }
  if text.contains("clean sheet") { return them == 0 }
  if text.contains("scored") or text.contains("scoring") { return us > 0 }
  if text.contains(" won") or text.contains("wins") { return us > them }
  if text.contains(" lost") or text.contains("defeats") { return us < them }
  expect text.contains("draw")
  us == them
}

// For each game, how long the run that it finished was, or 0 if it didn't finish one.
fn finished_runs(phrase: Str, games: [Game]) -> List<Int> {
  var lengths = List<Int>(), length = 0
  for i, game in games {
    length = if fits(phrase, game) { length + 1 } else { 0 }
    goes_on = i + 1 < games.size and fits(phrase, games[i + 1])
    lengths.push(if goes_on { 0 } else { length })
  }

  lengths
}

// What has to follow "though", if the text calls a run the sole longest on record, and another of
// three or more may have begun before the data.
fn doubt_owed(text: Str, games: [Game]) -> Text {
  is_sole_longest = text.contains(" longest such run") or text.contains(" longest run of ")
  if not (is_sole_longest and text.contains(" on record") and may_reach_back(text)) { return "" }
  opening = games.find_where(game => not fits(text, game)) else games.size
  if opening < 3 or text.contains("at least") { return "" }
  "the data opens with a run of at least {opening}."
}

// Checks "[joint-]biggest since …" or "… on record", said of `sizes[at]`.
fn check_comparison(text: Str, games: [Game], sizes: [Int], at: Int) {
  var from = 0
  if text.contains(" since ") {
    better = position_of(after(text, " since "), games)
    expect better < at and sizes[better] > sizes[at]
    from = better + 1
  } else {
    check_reach(text)
  }

  expect sizes[from..].all(size => size <= sizes[at])
  expect text.contains("joint-") == (sizes[from..].count(size => size == sizes[at]) > 1)
}

// A sentence that's counting just some of the seasons never speaks for the whole record.
fn check_reach(text: Str) {
  is_partial = text.starts_with("Counting")
  expect text.contains(" in that span") == is_partial and text.contains(" on record") != is_partial
}

const month_names =
  "January February March April May June July August September October November December"

fn position_of(date_first: Str, games: [Game]) -> Int {
  months = month_names.split(' ').list()
  games.find_where(game => {
    date_first.starts_with("{game.date.day} {months[game.date.month - 1]} {game.date.year}")
  }) else panic("no such game on {date_first}")
}

// Checks "Corvale's 2–1 win over Fennick on 2 January 2027", and gives that game's position.
fn named_game(text: Str, games: [Game]) -> Int {
  at = position_of(after(text, " on "), games)
  expect text.contains("’s {result_heard(text, games[at])} on ")
  at
}

fn result_heard(text: Str, game: Game) -> Text {
  (noun, link) = if game.scored == game.conceded {
    ("draw", "with")
  } else if game.scored > game.conceded {
    ("win", "over")
  } else {
    ("defeat", "to")
  }

  opponent = if text.contains(" against ") { "" } else { " {link} {game.opponent.title}" }
  "{game.scored}–{game.conceded} {noun}{opponent}"
}

fn check_streak(text: Str, games: [Game]) {
  lengths = finished_runs(text, games)
  count = number_after(text, " their last ")
  expect lengths.last() == count
  expect text.contains("at least") == (count == games.size and may_reach_back(text))
  expect text.contains(if is_over(text) or closure(text) is not none { " had " } else { " have " })
  if closure(text) is some(words) { expect text.contains("{words}, their ") }
  check_comparison(text, games, lengths, games.size - 1)
}

fn check_first(text: Str, games: [Game]) {
  (deed, run) = (after(text, " they had").cut(',').0, after(text, ", ending a run of "))
  (last, count) = (games.size - 1, number_after(text, ", ending a run of "))
  expect named_game(text, games) == last and fits(deed, games[last])
  expect games[last - count..last].all(game => fits(run, game) and not fits(deed, game))
  expect not fits(run, games[last]) and (count == last or not fits(run, games[last - count - 1]))
  expect text.contains("at least") == (count == last and may_reach_back(text))

  // The wait is counted under the same conditions, and "such" is what says so.
  has_condition = deed.contains(" at ") or deed.contains(" away ") or deed.contains(" against ")
  expect run.contains(" such ") == has_condition
  if count == last {
    check_reach(text)
    expect not text.contains(" since ")
  } else {
    previous = position_of(after(text, " since "), games)
    expect previous == last - count - 1 and fits(deed, games[previous])
  }
}

fn check_longest(text: Str, games: [Game]) {
  body = after(text, "longest run of")
  count = number_after(body, if is_over(text) { " was " } else { " is " })
  (from, to) = (position_of(after(body, ", from "), games), position_of(after(body, " to "), games))
  lengths = finished_runs(body, games)
  expect lengths[to] == count and to - from + 1 == count
  expect text.contains("at least") == (from == 0 and may_reach_back(text))
  check_comparison(text, games, lengths, to)
}

fn check_single(text: Str, games: [Game]) {
  at = named_game(text, games)
  if text.contains("watched by") {
    expect number_after(text, "watched by ") == size_meant(text, games[at])
  }

  expect size_meant(text, games[at]) > 0
  still_stands = at < games.size - 1 and not is_over(text)
  expect text.contains(if still_stands { " is still their " } else { " was their " })
  check_comparison(text, games, games.map(game => size_meant(text, game)), at)
}

fn size_meant(text: Str, game: Game) -> Int {
  (us, them) = (Int(game.scored), Int(game.conceded))
  if text.contains("margin of victory") { return us - them }
  if text.contains("margin of defeat") { return them - us }
  if text.contains("highest-scoring match") { return us + them }
  if text.contains("highest score") { return us }
  expect text.contains("best-attended")
  game.crowd else panic("nobody knows that crowd: {text}")
}
