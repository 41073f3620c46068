// A fact is a finding together with the games that it's true of.
import ./feats { cannot_be_undone }
import ./findings { Finding, Topic, find, is_true_of }
import ./league { Game }
import ./marks { Mark, is_mark }
import ./rarity { Odds }
import ./scope { Scope, Seasons, has_no_earlier_match }

// Rarity is counted in tenths of a bit, so a hedge costs as much as being 32 times as common.
const hedge_cost = 50

// Any run that opens the data may have been the longest, but a short one isn't worth a hedge.
const shortest_opening_run = 3

// Only this file can make a Fact, so the page can't be handed one that's false.
pub type Fact {
  pub readonly scope: Scope,
  pub readonly games: Frozen<List<Game>>,
  pub readonly finding: Finding,
  pub readonly rarity: Int,
}
  claim is_true_of(@finding, @games)

// The facts about these topics that hold in a scope.
pub fn facts_in(all: [Game], scope: Scope, topics: [Topic], odds: Odds) -> List<Fact> {
  claim every fact in result { fact.scope == scope and fact.is_drawn_from(all) }
  claim every fact in result { topics.has(fact.finding.topic) and fact.is_rated_by(odds) }

  // A Fact is true of its games, so this says that no true one is missed.
  claim every fact: Fact {
    if fact.scope == scope
        and fact.is_drawn_from(all)
        and topics.has(fact.finding.topic)
        and fact.is_rated_by(odds) {
      result.has(fact)
    }
  }

  games = Frozen.of(scope.games(all))
  var facts = List<Fact>()
  for topic in topics {
    finding = find(topic, games) else continue
    facts.push(Fact { scope, games, finding, rarity: odds.rarity(finding, scope, games) })
  }

  facts
}

pub spec fn Fact.is_rated_by(self, odds: Odds) -> Bool {
  @rarity == odds.rarity(@finding, @scope, @games)
}

// Its games are all those of the league that its scope admits, in the league's order.
pub spec fn Fact.is_drawn_from(self, all: [Game]) -> Bool {
  @games[..] == all.filter(game => @scope.admits(game))
}

pub fn Fact.games_of(self, mark: Mark) -> [Game] { @games[mark.from..mark.to] }

// The games that the sentence counts. For a first, that's the wait before it.
pub fn Fact.counted(self) -> [Game] {
  claim if @finding.topic.contest() is :run(feat) {
    result.size == @finding.mark.size and every game in result { feat.holds(game) }
  }

  @games_of(@finding.mark)
}

// The game that the fact is news about, or that completed an old record.
pub fn Fact.last_game(self) -> read Game {
  mark = @finding.mark
  @games[if @finding.topic is :first(_) { mark.to } else { mark.to - 1 }]
}

// The last time that a run's feat didn't happen, which is what a first is the first since.
pub fn Fact.game_before(self) -> read Game? {
  mark = @finding.mark
  if @finding.topic.contest() is :run(_) and mark.from > 0 { @games[mark.from - 1] } else { none }
}

// A run that's under way at the first game may have begun earlier, so its size is only a minimum.
// But nothing came before the first game at a new ground.
pub fn Fact.is_open_ended(self, mark: Mark) -> Bool {
  @finding.topic.contest() is :run(_) and mark.from == 0 and not @scope.starts_at_a_new_ground()
}

// A first makes no comparison, so it has no need to say that it's only joint.
pub fn Fact.is_shared(self) -> Bool {
  @finding.equal is not none and @finding.topic is not :first(_)
}

// It calls a run the sole longest on record, and the games open with another that's "at least" 3 or
// more long.
pub spec fn Fact.is_in_doubt(self) -> Bool {
  @finding.topic.contest() is :run(feat)
    and @finding.topic is not :first(_)
    and @finding.better is none
    and @finding.equal is none
    and @scope.seasons.from == 1987
    and @scope.seasons.to > 1987
    and not has_no_earlier_match(@scope)
    and @finding.mark.from >= 3
    and every i in 0..3 { feat.holds(@games[i]) }
}

// The run that the games open with, if it puts this fact's record in doubt.
pub fn Fact.opening_run(self) -> Mark? {
  claim (result is not none) == @is_in_doubt()
  claim if result is some(run) {
    is_mark(@finding.topic.contest(), @games, run) and run.from == 0 and run.to < @finding.mark.from
  }

  :streak(feat) | :longest(feat) = @finding.topic else return none
  if @finding.standing() != :record or not @scope.seasons.are_the_record() { return none }
  size = try @games.find_where(game => not feat.holds(game))
  run = Mark { from: 0, to: size, size }
  if run != @finding.mark and size >= shortest_opening_run and @is_open_ended(run) {
    run
  } else {
    none
  }
}

// The latest of its games, which for an old record isn't the one that it's about.
pub fn Fact.latest_game(self) -> read Game { @games[@games.size - 1] }

pub fn Fact.is_in_play(self) -> Bool { @latest_game().is_in_play }

// It counts a match in play, and is only sure to be true if the score stays as it is.
pub fn Fact.is_provisional(self) -> Bool {
  spec is_settled =
    @finding.topic is :streak(said) | :first(said) and cannot_be_undone(said, @latest_game())
  claim result == (@latest_game().is_in_play and not is_settled)

  if not @is_in_play() { return false }
  :streak(feat) | :first(feat) = @finding.topic else return true
  not feat.is_settled_in(@latest_game())
}

// Each condition is a hedge, and so are "at least", "joint", an opening run and "If it stays".
pub fn Fact.hedges(self) -> Int {
  @scope.conditions().size
    + Int(@is_open_ended(@finding.mark))
    + Int(@is_shared())
    + Int(@opening_run() is not none)
    + Int(@is_provisional())
}

// The higher this is, the higher the fact is listed.
pub fn Fact.priority(self) -> Int { @rarity - hedge_cost * @hedges() }

// Rarity as a rating from 1 to 5.
pub fn Fact.stars(self) -> Int { (1 + @rarity / 30).clamp(1, 5) }

pub table Honor      | title: Str {
  outright_record    | "Outright record"
  longest_known      | "Longest known"
  equals_record      | "Equals record"
  best_in_span       | "Unmatched in this span"
  joint_best_in_span | "Joint top in this span"
}

// The best of a few seasons isn't the club's record, and a run that covers every game has had no
// record to beat.
pub fn Fact.honor(self) -> Honor? {
  claim if result is some(:outright_record | :longest_known | :best_in_span) {
    @finding.standing() == :record
  }

  claim if result is some(:equals_record | :joint_best_in_span) {
    @finding.standing() == :equals_record
  }

  claim if result is some(:outright_record | :longest_known | :equals_record) {
    @scope.seasons == (Seasons {})
  }

  claim if result is some(:best_in_span | :joint_best_in_span) { @scope.seasons != (Seasons {}) }
  claim if result is some(:outright_record | :longest_known) {
    (result == :longest_known) == @is_in_doubt()
  }

  // Whatever has never been bettered gets a label, if it's a comparison with some other game.
  claim (result is not none)
    == (@finding.better is none
      and @finding.topic is not :first(_)
      and @finding.mark.to - @finding.mark.from < @games.size)

  if @finding.topic is :first(_) or @counted().size == @games.size { return none }
  is_all_time = @scope.seasons == (Seasons {})
  match @finding.standing() {
    :record if is_all_time and @opening_run() is not none => :longest_known
    :record => if is_all_time { :outright_record } else { :best_in_span }
    :equals_record => if is_all_time { :equals_record } else { :joint_best_in_span }
    else => none
  }
}

pub fn Fact.label(self) -> Text? {
  @honor().map(honor => "{honor.title}{if @is_provisional() { ", if it stays" } else { "" }}")
}

pub table Kind | title: Str    | plural: Str {
  streak       | "Streak"      | "Streaks"
  record       | "Record"      | "Records"
  first        | "First since" | "Firsts"
}

pub fn kind_of(topic: Topic) -> Kind {
  claim (result == :streak) == (topic is :streak(_)) and (result == :first) == (topic is :first(_))

  match topic {
    :streak(_) => :streak
    :first(_) => :first
    :longest(_) | :latest(_) | :biggest(_) => :record
  }
}

// No two facts in one search have the same id.
pub data FactId { scope: Scope, topic: Topic }

pub fn Fact.id(self) -> FactId { FactId { scope: @scope, topic: @finding.topic } }
