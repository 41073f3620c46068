// The words for feats, measures, conditions and scores.
import ./feats { Feat, Measure }
import ./league { Game, current_season, first_season, season_name }
import ./scope { Condition, Seasons }

// This fits "Corvale have … their last 5 matches".
pub table streak_verb(feat: Feat) -> Str {
  :won                => "won"
  :drew               => "drawn"
  :lost               => "lost"
  :unbeaten           => "gone unbeaten in"
  :winless            => "gone without a win in"
  :no_draw            => "gone without a draw in"
  :scored             => "scored in"
  :failed_to_score    => "failed to score in"
  :clean_sheet        => "kept clean sheets in"
  :conceded           => "conceded in"
  :scored_under_three => "scored fewer than three in"
}

// This fits "a run of 5 …".
pub table run_noun(feat: Feat) -> Str {
  :won                => "wins"
  :drew               => "draws"
  :lost               => "defeats"
  :unbeaten           => "matches unbeaten"
  :winless            => "matches without a win"
  :no_draw            => "matches without a draw"
  :scored             => "scoring matches"
  :failed_to_score    => "matches without scoring"
  :clean_sheet        => "clean sheets"
  :conceded           => "matches without a clean sheet"
  :scored_under_three => "matches without scoring three"
}

// What ends a run of the feat. It fits "the first time they had …".
pub table ending_verb(feat: Feat) -> Str {
  :won                => "failed to win"
  :drew               => "avoided a draw"
  :lost               => "avoided defeat"
  :unbeaten           => "lost"
  :winless            => "won"
  :no_draw            => "drawn"
  :scored             => "failed to score"
  :failed_to_score    => "scored"
  :clean_sheet        => "conceded"
  :conceded           => "kept a clean sheet"
  :scored_under_three => "scored three or more"
}

pub table superlative(measure: Measure) -> Str {
  :winning_margin => "biggest margin of victory"
  :losing_margin  => "biggest margin of defeat"
  :goals_scored   => "highest score"
  :total_goals    => "highest-scoring match"
  :crowd          => "best-attended match"
}

pub fn condition_words(condition: Condition) -> Text {
  match condition {
    :against(club) => "against {club.title}"
    :at_home => "at home"
    :away => "away from home"
    :at(ground) => "at {ground.title}"
    :during(seasons) => span_words(seasons)
  }
}

fn span_words(seasons: Seasons) -> Text {
  (from, to) = (season_name(seasons.from), season_name(seasons.to))
  if seasons.from == seasons.to { return "Counting only {from}" }
  if seasons.from == first_season { return "As of the end of {to}" }
  if seasons.to == current_season { return "Counting from {from}" }
  "Counting from {from} to the end of {to}"
}

// The team's own goals always come first.
pub fn scoreline(game: Game) -> Text { "{game.scored}–{game.conceded}" }

// This gives "2–1 win", or with the opponent "2–1 win over Fennick".
pub fn result_words(game: Game, names_opponent: Bool) -> Text {
  (noun, link) = match game.outcome() {
    :win => ("win", "over")
    :draw => ("draw", "with")
    :defeat => ("defeat", "to")
  }

  result = "{scoreline(game)} {noun}"
  if names_opponent { "{result} {link} {game.opponent.title}" } else { result }
}
