import ./calendar { next_fixtures }
import ./fact_checker { check_line_in_play, check_sentence, games_described, hedges_heard }
import ./facts { facts_in }
import ./findings { Topic }
import ./history { all_games }
import ./league { Club, Game, Ground, Season }
import ./matchday { Match, Score }
import ./rarity { Odds }
import ./samples { corvale, every_topic, fact_about, in_play, with_form, with_scores }
import ./scope { Scope, Seasons, Selection, Venue, scopes_for }
import ./search { search }

fn said(topic: Topic, games: [Game], scope: Scope = corvale) -> Text {
  say(fact_about(topic, games, scope: scope))
}

test "a streak says whether it's a record, shares one, or is the best since" {
  start = "Corvale have won their last 3 matches, their"
  expect said(:streak(:won), with_form("LWWLWWW")) == "{start} longest such run on record."
  expect said(:streak(:won), with_form("LWWWLWWW")) == "{start} joint-longest such run on record."
  expect said(:streak(:won), with_form("WWWWLWWW"))
    == "{start} longest such run since 4 January 2000."
  expect said(:streak(:won), with_form("WWWWLWWWLWWW"))
    == "{start} joint-longest such run since 4 January 2000."
}

test "a run that reaches the start of the data is at least that long" {
  expect said(:streak(:unbeaten), with_form("WDW"))
    == "Corvale have gone unbeaten in at least their last 3 matches, their longest such run on record."
  expect said(:longest(:lost), with_form("LLLWLL"))
    == "Corvale’s longest run of defeats on record is at least 3, from 1 January 2000 to 3 January 2000."
  expect said(:first(:winless), with_form("LDLW"))
    == "Corvale’s 1–0 win over Fennick on 4 January 2000 was the first time on record they had won, "
      + "ending a run of at least 3 matches without a win."
}

test "a first names the last time, and counts the games between" {
  expect said(:first(:winless), with_form("WLDLW"), scope: Scope {
    team: :corvale,
    opponent: :fennick,
  })
    == "Corvale’s 1–0 win on 5 January 2000 was the first time they had won against Fennick "
      + "since 1 January 2000, ending a run of 3 such matches without a win."
}

test "a margin that only matches the best is joint, whatever the score" {
  expect said(:latest(:winning_margin), with_scores([(4, 0), (5, 1)]))
    == "Corvale’s 5–1 win over Fennick on 2 January 2000 was their joint-biggest margin of victory on record."
  expect said(:biggest(:losing_margin), with_scores([(0, 3), (0, 1)]))
    == "Corvale’s 0–3 defeat to Fennick on 1 January 2000 is still their biggest margin of defeat on record."
}

test "every condition is stated, and a span that's over puts the sentence in the past" {
  scope = Scope {
    team: :corvale,
    opponent: :fennick,
    venue: :at(:rook_lane),
    seasons: Seasons.between(1995, 2003),
  }

  expect said(:streak(:won), with_form("LWWW"), scope: scope)
    == "Counting from 1995/96 to the end of 2003/04, Corvale had won their last 3 matches "
      + "at Rook Lane against Fennick, their longest such run in that span."
}

fn check_every_fact(games: [Game], odds: Odds, selection: Selection) -> Int {
  facts = search(games, odds, selection).facts
  for fact in facts { check_fact(fact, games) }
  facts.size
}

fn check_fact(fact: Fact, games: [Game]) {
  text = say(fact)
  check_sentence(text, games)
  expect games_described(text, games) == fact.games[..]
  expect hedges_heard(text) == fact.hedges()
}

test "everything said about the whole league gets past a fact checker" {
  set_time_limit(120s)
  all = all_games()
  expect check_every_fact(all, Odds(all), Selection {}) > 200
}

test "so does everything said about any selection" (
  team: Club,
  opponent: Club?,
  venue: Venue,
  one: Season,
  other: Season,
) {
  set_time_limit(120s)
  all = all_games()
  _ = check_every_fact(all, Odds(all), Selection {
    team,
    opponent,
    venue,
    seasons: Seasons.between(one, other),
  })
}

type Goals = u8 where it <= 3

test "and about short histories, which are full of ties and runs from the start" (
  scores: List<(Goals, Goals)>,
) {
  games = with_scores(scores.map(score => (u8(score.0), u8(score.1))))
  _ = check_every_fact(games, Odds(with_form("WDL")), Selection { team: :corvale })
}

// The search only lists what's rare, so it seldom reaches some of the wording.
test "every topic is worded truly, under every sort of condition and span" {
  set_time_limit(120s)
  all = all_games()
  odds = Odds(all)
  spans = [
    (1987, 2026), (1987, 1987), (1987, 1999), (1999, 1999), (1999, 2009), (2020, 2026),
    (2026, 2026),
  ]
  var worded = Set<Topic>()
  for (from, to) in spans {
    selection = Selection { team: :aldermouth, seasons: Seasons { from, to } }
    for scope in selection.scopes() + Selection { ..selection, venue: :at(:quayside) }.scopes() {
      for fact in facts_in(all, scope, every_topic, odds) {
        check_fact(fact, all)
        worded.add(fact.finding.topic)
      }
    }
  }

  expect worded.size == every_topic.size
}

test "and at the grounds that opened or closed, with spans on either side of the move" {
  set_time_limit(120s)
  all = all_games()
  odds = Odds(all)
  moves: List<(Ground, Int)> = [
    (:quayside, 2009), (:beacon_park, 2009), (:kiln_street, 2001), (:lantern_field, 2001),
  ]
  for (ground, year) in moves {
    played = all.filter(game => game.ground == ground)
    edges = [1987, year - 1, year, year + 1, 2026].map(edge => Season(edge))
    for i, from in edges {
      for to in edges[i..] {
        selection = Selection { venue: :at(ground), seasons: Seasons { from, to } }
        for team in Club.all {
          for fact in facts_in(played, selection.for_team(team), every_topic, odds) {
            check_fact(fact, played)
          }
        }
      }
    }
  }
}

test "an opponent comes before the ground only in a line that says when it closed" {
  games =
    with_form("LWWW").map(game => Game { ..game, ground: :kiln_street, opponent: :glasshaven })
  scope = Scope { team: :corvale, opponent: :glasshaven, venue: :at(:kiln_street) }
  expect said(:streak(:won), games, scope: scope)
    == "Corvale had won their last 3 matches against Glasshaven at Kiln Street when it closed in 2001, "
      + "their longest such run on record."
  expect said(:streak(:won), games, scope: Scope { ..scope, seasons: Seasons { to: 2000 } })
    == "As of the end of 2000/01, Corvale had won their last 3 matches at Kiln Street against Glasshaven, "
      + "their longest such run on record."
}

test "in play, a line begins with the score, home side first" {
  expect said(:streak(:won), in_play(with_form("LWWW")))
    == "If it stays 1–0, Corvale will have won their last 3 matches, their longest such run on record."
  visitors = in_play(with_form("WWWW")).map(game => game.reversed())
  expect said(:streak(:lost), visitors, scope: Scope { team: :fennick })
    == "If it stays 1–0, Fennick will have lost at least their last 4 matches, their longest such run on record."
  expect said(:first(:won), in_play(with_form("LWWWD")))
    == "If it stays 1–1, this will be the first time Corvale have failed to win since 1 January 2000, "
      + "ending a run of 3 wins."
  expect said(:latest(:winning_margin), in_play(with_scores([(4, 0), (5, 1)])))
    == "If it stays 5–1, this will be Corvale’s joint-biggest margin of victory on record."
}

test "a streak or a first that no goal could undo is settled, but the size of the match isn't" {
  expect said(:streak(:scored), in_play(with_form("LWDW")))
    == "Corvale have now scored in their last 3 matches, their longest such run on record."
  games = in_play(with_scores([(2, 0), (0, 0), (3, 0)]))
  expect said(:first(:scored_under_three), games)
    == "This is the first time on record Corvale have scored three or more, "
      + "ending a run of at least 2 matches without scoring three."
  expect said(:latest(:goals_scored), games)
    == "If it stays 3–0, this will be Corvale’s highest score on record."
}

test "whatever can be said of a match in play gets past the fact checker, however it ends" {
  set_time_limit(120s)
  finished = all_games()
  odds = Odds(finished)
  topics = every_topic.filter(topic => topic is not :longest(_) | :biggest(_))
  scores = [
    Score {}, Score { home: 1 }, Score { away: 1 }, Score { home: 2, away: 2 },
    Score { home: 3, away: 1 }, Score { away: 7 }, Score { home: 30, away: 30 },
  ]
  var worded = Set<Topic>()
  for fixture in next_fixtures() {
    theirs = finished.filter(game => game.team == fixture.home or game.team == fixture.away)
    for score in scores {
      all = Match { fixture, stage: :in_play(score) }.added_to(theirs)
      for fact in scopes_for(fixture).flat_map(scope => facts_in(all, scope, topics, odds)) {
        check_line_in_play(say(fact), all)
        expect hedges_heard(say(fact)) == fact.hedges()
        worded.add(fact.finding.topic)
      }
    }
  }

  expect topics.filter(topic => not worded.has(topic)) == [:latest(:crowd)]
}
