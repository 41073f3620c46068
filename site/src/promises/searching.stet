// The search doesn't miss what she'd expect it to find.
import ../facts { Fact }
import ../feats { Measure }
import ../findings { find }
import ../league { Game }
import ../marks { Mark, is_single }
import ../rarity { Odds }
import ../scope { Selection, is_tried }
import ../search { search }

// The latest game is always sized up, if it has a size.
pub proof fn the_latest_game_is_never_missed(measure: Measure, games: [Game]) {
  require games.size >= 1 and measure.size_of(games[games.size - 1]) > 0
  claim find(:latest(measure), games) is not none

  last = games.size - 1
  prove is_single(measure, games, Mark {
    from: last,
    to: games.size,
    size: measure.size_of(games[last]),
  })
}

// A game that's bigger than the latest means that there's an old record to be found.
pub proof fn an_old_record_is_never_missed(measure: Measure, games: [Game], at: Size) {
  require at < games.size and measure.size_of(games[at]) > measure.size_of(games[games.size - 1])
  claim find(:biggest(measure), games) is not none

  prove is_single(measure, games, Mark { from: at, to: at + 1, size: measure.size_of(games[at]) })
}

// Under the selection's own conditions, the search has each record, whenever it was set or last
// equaled, and however common that is.
pub proof fn a_record_never_drops_out(all: [Game], odds: Odds, selection: Selection, fact: Fact) {
  require is_tried(fact.scope, selection) and fact.scope == selection.for_team(fact.scope.team)
  require fact.is_drawn_from(all) and fact.is_rated_by(odds) and tells_of_a_record(fact)
  claim search(all, odds, selection).facts.has(fact)
}

spec fn tells_of_a_record(fact: Fact) -> Bool {
  fact.finding.topic is not :first(_)
    and fact.finding.better is none
    and fact.games.size >= 5
    and if fact.finding.topic.contest() is :run(feat) {
      fact.counted().size >= 3
        and feat is :won | :unbeaten | :lost | :winless | :clean_sheet | :failed_to_score
    }
}
