// A match's search, which finds what's new about both of a fixture's clubs.
import ./facts { Fact }
import ./league { Fixture, Game }
import ./news { is_match_news, news_across }
import ./ranking { Ranking, merit }
import ./rarity { Odds }
import ./scope { is_tried_for, scopes_for }

// From kick-off, `all` has the fixture's match among its games.
pub fn search_match(all: [Game], odds: Odds, fixture: Fixture) -> Ranking {
  claim every fact: Fact {
    result.facts.has(fact) == belongs_to_match(fact, all, odds, fixture)
  }

  claim puts_home_first(result.facts, fixture)

  Ranking(news_across(all, odds, scopes_for(fixture), :of_a_match), favored: fixture.home)
}

pub spec fn belongs_to_match(fact: Fact, all: [Game], odds: Odds, fixture: Fixture) -> Bool {
  is_tried_for(fact.scope, fixture) and is_match_news(fact, all, odds)
}

// On a tie, a line about the home side is never below one about the visitors.
pub spec fn puts_home_first(facts: [Fact], fixture: Fixture) -> Bool {
  every lower in 0..facts.size {
    every upper in 0..lower {
      if merit(facts[upper]) == merit(facts[lower]) and facts[lower].scope.team == fixture.home {
        facts[upper].scope.team == fixture.home
      }
    }
  }
}
