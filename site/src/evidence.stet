// The games that back a fact up, in groups. The wall lights them and the table lists them.
import ./facts { Fact }
import ./league { Game }
import ./marks { Mark }
import ./scope { has_no_earlier_match }

pub type Role =
  | proof   // The games that the sentence counts, or the one that it's about.
  | ending  // The game that ended a wait.
  | before  // The game before a run, which shows that it's no longer than it's said to be.
  | better
  | equal
  | opening  // The run that the data opens with, which may have been longer.

pub data Exhibit { key role: Role, games: List<Game>, is_open_ended: Bool = false }

// Where a group's games are among the fact's, as `from..to`, if the fact has that group.
pub spec fn place_of(role: Role, fact: Fact) -> (Int, Int)? {
  finding = fact.finding
  (mark, is_run) = (finding.mark, finding.topic.contest() is :run(_))
  match role {
    :proof => (mark.from, mark.to)
    :ending => if finding.topic is :first(_) { (mark.to, mark.to + 1) } else { none }
    :before => if is_run and mark.from > 0 { (mark.from - 1, mark.from) } else { none }
    :better => if finding.better is some(better) { (better.from, better.to) } else { none }
    :equal => if finding.equal is some(equal) { (equal.from, equal.to) } else { none }
    :opening => if fact.opening_run() is some(run) { (run.from, run.to) } else { none }
  }
}

pub fn exhibits(fact: Fact) -> List<Exhibit> {
  claim result.size >= 1 and result[0].role == :proof and result[0].games[..] == fact.counted()

  // Each group that the fact has is there once, with exactly its games.
  claim every role: Role {
    result.count(exhibit => exhibit.role == role) == Int(place_of(role, fact) is not none)
  }

  claim every exhibit in result {
    place_of(exhibit.role, fact) is some((from, to)) and exhibit.games[..] == fact.games[from..to]
  }

  // Any run that's listed is "at least" that long if it begins at the first game, unless no match
  // can have come before that.
  claim every exhibit in result {
    exhibit.is_open_ended
      == (exhibit.role is :proof | :better | :equal | :opening
        and fact.finding.topic.contest() is :run(_)
        and place_of(exhibit.role, fact) is some((0, _))
        and not has_no_earlier_match(fact.scope))
  }

  var found: List<Exhibit> = [of_mark(fact, :proof, fact.finding.mark)]
  if fact.finding.topic is :first(_) {
    found.push(Exhibit { role: :ending, games: [fact.last_game()] })
  }

  if fact.game_before() is some(game) { found.push(Exhibit { role: :before, games: [game] }) }
  if fact.finding.equal is some(equal) { found.push(of_mark(fact, :equal, equal)) }
  if fact.finding.better is some(better) { found.push(of_mark(fact, :better, better)) }
  if fact.opening_run() is some(run) { found.push(of_mark(fact, :opening, run)) }
  found
}

fn of_mark(fact: Fact, role: Role, mark: Mark) -> Exhibit {
  Exhibit { role, games: fact.games_of(mark), is_open_ended: fact.is_open_ended(mark) }
}

pub fn title(fact: Fact, role: Role) -> Str {
  is_first = fact.finding.topic is :first(_)
  is_run = fact.finding.topic.contest() is :run(_)
  match role {
    :proof => if is_first { "The gap" } else if is_run { "The run" } else { "The match" }
    :ending => "The match"
    :before => if is_first { "The last time" } else { "Just before" }
    :equal => if is_first { "Last equal gap" } else { "Last to equal it" }
    :better => if is_first { "Last longer gap" } else { "Last to better it" }
    :opening => "The opening run"
  }
}

pub fn Exhibit.size_words(self) -> Text {
  "{if @is_open_ended { "at least " } else { "" }}{@games.size.with_noun("match", "matches")}"
}

// The role of each game that has one, by its match's id.
pub fn roles_by_match(shown: [Exhibit]) -> Map<Int, Role> {
  claim every exhibit in shown {
    every game in exhibit.games { result.has(game.match_id) }
  }

  claim every id, role in result {
    any exhibit in shown {
      exhibit.role == role and any game in exhibit.games { game.match_id == id }
    }
  }

  var roles = Map<Int, Role>()
  for exhibit in shown {
    for game in exhibit.games { roles[game.match_id] = exhibit.role }
  }

  roles
}
