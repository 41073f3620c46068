// Finds what's worth listing in some scopes. Both searches are made of this.
import ./facts { Fact, facts_in }
import ./feats { Feat, Measure }
import ./findings { Topic }
import ./league { Game }
import ./rarity { Odds }
import ./scope { Scope, Selection, is_within }

const shortest_run = 3

// A best of fewer games than this isn't much of a record.
const fewest_games_for_a_record = 5

// News has to be this rare. Trying many conditions is bound to turn something up, so each one that
// the search adds raises the bar.
const least_rarity = 25
const rarity_per_condition = 30

const news_topics: List<Topic> = Feat.all.map(feat => Topic.first(feat))
  + Feat.all.filter(feat => feat != :scored_under_three).map(feat => Topic.streak(feat))
  + Measure.all.map(measure => Topic.latest(measure))

// The feats whose longest runs are kept as records.
const record_feats: List<Feat> = [:won, :unbeaten, :lost, :winless, :clean_sheet, :failed_to_score]

const all_topics: List<Topic> = news_topics
  + record_feats.map(feat => Topic.longest(feat))
  + Measure.all.map(measure => Topic.biggest(measure))

// All that differs between the two searches, besides their scopes.
pub type Search =
  // A scope may add conditions to the selection's. Old records are only sought where it adds none,
  // since any scope has some.
  | ordinary(Selection)
  // Each scope counts as the selection's own, and old records are left out.
  | of_a_match

pub fn news_across(all: [Game], odds: Odds, scopes: [Scope], search: Search) -> List<Fact> {
  proved require every scope in scopes { can_search(scope, search) }
  claim every fact: Fact {
    result.has(fact) == (scopes.has(fact.scope) and is_wanted(fact, all, odds, search))
  }

  var found = List<Fact>()
  for scope in scopes { found.append(news_in(all, odds, scope, search)) }
  found
}

fn news_in(all: [Game], odds: Odds, scope: Scope, search: Search) -> List<Fact> {
  proved require can_search(scope, search)
  claim every fact: Fact {
    result.has(fact) == (fact.scope == scope and is_wanted(fact, all, odds, search))
  }

  added = match search {
    :ordinary(selection) =>
      scope.conditions().size - selection.for_team(scope.team).conditions().size
    :of_a_match => 0
  }

  has_old_records = search is :ordinary(_) and added == 0
  topics = if has_old_records { all_topics[..] } else { news_topics[..] }
  var facts = facts_in(all, scope, topics, odds)
  facts.retain(fact => is_worth_saying(fact, added))
  prove every topic: Topic {
    topics.has(topic)
      == (is_searched(topic, added) and (has_old_records or not is_old_record(topic)))
  } by {
    the_topics_searched(topic, added)
  }

  facts
}

fn is_worth_saying(fact: Fact, added_conditions: Int) -> Bool {
  is_rare = fact.rarity >= least_rarity + rarity_per_condition * added_conditions
  is_long = fact.finding.mark.size >= shortest_run
  has_rivals = fact.games.size >= fewest_games_for_a_record

  // What would be listed as an old record needn't be rare while it's new.
  is_record = added_conditions == 0 and has_rivals and fact.finding.better is none
  match fact.finding.topic {
    :streak(feat) => is_long and (is_rare or (is_record and record_feats.has(feat)))
    :first(_) => is_rare and is_long
    :latest(_) => is_record or (is_rare and has_rivals)
    :longest(_) => is_long and has_rivals
    :biggest(_) => has_rivals
  }
}

pub spec fn can_search(scope: Scope, search: Search) -> Bool {
  if search is :ordinary(selection) { is_within(scope, selection) }
}

pub spec fn is_wanted(fact: Fact, all: [Game], odds: Odds, search: Search) -> Bool {
  match search {
    :ordinary(selection) =>
      fact.is_drawn_from(all) and fact.is_rated_by(odds) and is_news(fact, selection)
    :of_a_match => is_match_news(fact, all, odds)
  }
}

// It would be news if just its own conditions were selected, and it's no old record.
pub spec fn is_match_news(fact: Fact, all: [Game], odds: Odds) -> Bool {
  fact.is_drawn_from(all)
    and fact.is_rated_by(odds)
    and is_news(fact, Selection { opponent: fact.scope.opponent, venue: fact.scope.venue })
    and fact.finding.topic is not :longest(_) | :biggest(_)
}

// What's worth listing, as README.md has it. This names none of the constants or lists above, so
// that a slip in one of them breaks the proof.
pub spec fn is_news(fact: Fact, selection: Selection) -> Bool {
  added = Int(fact.scope.opponent != selection.opponent) + Int(fact.scope.venue != selection.venue)
  (is_rare, length) = (fact.rarity >= 25 + 30 * added, fact.finding.mark.size)
  is_record = fact.finding.better is none and fact.games.size >= 5
  is_enough = match fact.finding.topic {
    :streak(feat) => length >= 3 and (is_rare or (is_record and is_searched(:longest(feat), added)))
    :first(_) => is_rare and length >= 3
    :latest(_) => fact.games.size >= 5 and (is_rare or (is_record and added == 0))
    :longest(_) => length >= 3 and fact.games.size >= 5
    :biggest(_) => fact.games.size >= 5
  }

  is_searched(fact.finding.topic, added) and is_enough
}

spec fn is_searched(topic: Topic, added_conditions: Int) -> Bool {
  match topic {
    :streak(feat) => feat != :scored_under_three
    :first(_) | :latest(_) => true
    :biggest(_) => added_conditions == 0
    :longest(feat) => added_conditions == 0
      and feat is :won | :unbeaten | :lost | :winless | :clean_sheet | :failed_to_score
  }
}

spec fn is_old_record(topic: Topic) -> Bool { topic is :longest(_) | :biggest(_) }

// The two lists have just the topics that `is_searched` asks for, with old records and without.
proof fn the_topics_searched(topic: Topic, added_conditions: Int) {
  claim if added_conditions == 0 {
    all_topics.has(topic) == is_searched(topic, added_conditions)
  }

  claim news_topics.has(topic)
    == (is_searched(topic, added_conditions) and not is_old_record(topic))
}
