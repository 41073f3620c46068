// Searches a selection or a match for facts that are worth saying, and puts the best first.
import ./facts { Fact, facts_in }
import ./feats { Feat, Measure }
import ./findings { Topic }
import ./league { Fixture, Game }
import ./ranking { Ranking, merit }
import ./rarity { Odds }
import ./scope { Scope, Selection, is_tried, is_tried_for, is_within, scopes_for }

const shortest_run = 3

// A best of fewer games than this isn't much of a record.
const fewest_games_for_a_record = 5

// News has to be this rare. Trying many conditions is bound to turn something up, so each one that
// the search adds raises the bar.
const least_rarity = 25
const rarity_per_condition = 30

const news_topics: List<Topic> = Feat.all.map(feat => Topic.first(feat))
  + Feat.all.filter(feat => feat != :scored_under_three).map(feat => Topic.streak(feat))
  + Measure.all.map(measure => Topic.latest(measure))

// The feats whose longest runs are kept as records.
const record_feats: List<Feat> = [:won, :unbeaten, :lost, :winless, :clean_sheet, :failed_to_score]

const all_topics: List<Topic> = news_topics
  + record_feats.map(feat => Topic.longest(feat))
  + Measure.all.map(measure => Topic.biggest(measure))

// The two lists have just the topics that `is_searched` asks for.
proof fn the_topics_searched(topic: Topic) {
  claim all_topics.has(topic) == is_searched(topic, 0)
  claim news_topics.has(topic) == is_searched(topic, 1)
}

pub fn search(all: [Game], odds: Odds, selection: Selection) -> Ranking {
  claim every fact in result.facts { is_within(fact.scope, selection) and fact.is_drawn_from(all) }

  // A Fact is true of its games, so the ranking has every true thing that's news, and nothing else.
  claim every fact: Fact {
    result.facts.has(fact) == belongs(fact, all, odds, selection)
  }

  var found = List<Fact>()
  scopes = selection.scopes()
  for at, scope in scopes {
    invariant every fact: Fact {
      found.has(fact) == (scopes[..at].has(fact.scope) and belongs(fact, all, odds, selection))
    }

    found.append(news_in(all, odds, selection, scope))
  }

  Ranking(found)
}

fn news_in(all: [Game], odds: Odds, selection: Selection, scope: Scope) -> List<Fact> {
  proved require is_tried(scope, selection)
  claim every fact: Fact {
    result.has(fact) == (fact.scope == scope and belongs(fact, all, odds, selection))
  }

  added = scope.conditions().size - selection.for_team(scope.team).conditions().size

  // Any scope has old records, so it's not worth adding a condition to find one.
  topics = if added == 0 { all_topics[..] } else { news_topics[..] }
  var facts = facts_in(all, scope, topics, odds)
  facts.retain(fact => is_worth_saying(fact, added))
  prove every topic: Topic { topics.has(topic) == is_searched(topic, added) } by {
    the_topics_searched(topic)
  }

  facts
}

// Whether a fact has a place in a selection's ranking.
pub spec fn belongs(fact: Fact, all: [Game], odds: Odds, selection: Selection) -> Bool {
  is_tried(fact.scope, selection)
    and fact.is_drawn_from(all)
    and fact.is_rated_by(odds)
    and is_news(fact, selection)
}

// From kick-off, `all` has the fixture's match among its games.
pub fn search_match(all: [Game], odds: Odds, fixture: Fixture) -> Ranking {
  claim every fact: Fact {
    result.facts.has(fact) == belongs_to_match(fact, all, odds, fixture)
  }

  claim puts_home_first(result.facts, fixture)

  var found = List<Fact>()
  scopes = scopes_for(fixture)
  for at, scope in scopes {
    invariant every fact: Fact {
      found.has(fact) == (scopes[..at].has(fact.scope) and is_match_news(fact, all, odds))
    }

    found.append(match_news_in(all, odds, scope))
  }

  Ranking(found, favored: fixture.home)
}

// Each of a match's scopes counts as the selection's own, with no condition added.
fn match_news_in(all: [Game], odds: Odds, scope: Scope) -> List<Fact> {
  claim every fact: Fact {
    result.has(fact) == (fact.scope == scope and is_match_news(fact, all, odds))
  }

  var facts = facts_in(all, scope, news_topics, odds)
  facts.retain(fact => is_worth_saying(fact, 0))
  facts
}

pub spec fn belongs_to_match(fact: Fact, all: [Game], odds: Odds, fixture: Fixture) -> Bool {
  is_tried_for(fact.scope, fixture) and is_match_news(fact, all, odds)
}

// It would be news if just its own conditions were selected, and it's no old record.
spec fn is_match_news(fact: Fact, all: [Game], odds: Odds) -> Bool {
  fact.is_drawn_from(all)
    and fact.is_rated_by(odds)
    and is_news(fact, Selection { opponent: fact.scope.opponent, venue: fact.scope.venue })
    and fact.finding.topic is not :longest(_) | :biggest(_)
}

// On a tie, a line about the home side is never below one about the visitors.
pub spec fn puts_home_first(facts: [Fact], fixture: Fixture) -> Bool {
  every lower in 0..facts.size {
    every upper in 0..lower {
      if merit(facts[upper]) == merit(facts[lower]) and facts[lower].scope.team == fixture.home {
        facts[upper].scope.team == fixture.home
      }
    }
  }
}

// What's worth listing, as README.md has it. This names none of the constants or lists above, so
// that a slip in one of them breaks the proof.
pub spec fn is_news(fact: Fact, selection: Selection) -> Bool {
  added = Int(fact.scope.opponent != selection.opponent) + Int(fact.scope.venue != selection.venue)
  (is_rare, length) = (fact.rarity >= 25 + 30 * added, fact.finding.mark.size)
  is_record = fact.finding.better is none and fact.games.size >= 5
  is_enough = match fact.finding.topic {
    :streak(feat) => length >= 3 and (is_rare or (is_record and is_searched(:longest(feat), added)))
    :first(_) => is_rare and length >= 3
    :latest(_) => fact.games.size >= 5 and (is_rare or (is_record and added == 0))
    :longest(_) => length >= 3 and fact.games.size >= 5
    :biggest(_) => fact.games.size >= 5
  }

  is_searched(fact.finding.topic, added) and is_enough
}

spec fn is_searched(topic: Topic, added_conditions: Int) -> Bool {
  match topic {
    :streak(feat) => feat != :scored_under_three
    :first(_) | :latest(_) => true
    :biggest(_) => added_conditions == 0
    :longest(feat) => added_conditions == 0
      and feat is :won | :unbeaten | :lost | :winless | :clean_sheet | :failed_to_score
  }
}

fn is_worth_saying(fact: Fact, added_conditions: Int) -> Bool {
  is_rare = fact.rarity >= least_rarity + rarity_per_condition * added_conditions
  is_long = fact.finding.mark.size >= shortest_run
  has_rivals = fact.games.size >= fewest_games_for_a_record

  // What would be listed as an old record needn't be rare while it's new.
  is_record = added_conditions == 0 and has_rivals and fact.finding.better is none
  match fact.finding.topic {
    :streak(feat) => is_long and (is_rare or (is_record and record_feats.has(feat)))
    :first(_) => is_rare and is_long
    :latest(_) => is_record or (is_rare and has_rivals)
    :longest(_) => is_long and has_rivals
    :biggest(_) => has_rivals
  }
}
