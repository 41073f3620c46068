// The ordinary search, which finds all that's worth listing in a selection.
import ./facts { Fact }
import ./league { Game }
import ./news { is_news, news_across }
import ./ranking { Ranking }
import ./rarity { Odds }
import ./scope { Selection, is_tried }

pub fn search(all: [Game], odds: Odds, selection: Selection) -> Ranking {
  // A Fact is true of its games, so the ranking has every true thing that's news, and nothing else.
  claim every fact: Fact {
    result.facts.has(fact) == belongs(fact, all, odds, selection)
  }

  Ranking(news_across(all, odds, selection.scopes(), :ordinary(selection)))
}

// Whether a fact has a place in a selection's ranking.
pub spec fn belongs(fact: Fact, all: [Game], odds: Odds, selection: Selection) -> Bool {
  is_tried(fact.scope, selection)
    and fact.is_drawn_from(all)
    and fact.is_rated_by(odds)
    and is_news(fact, selection)
}
