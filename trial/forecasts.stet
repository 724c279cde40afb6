// Compares the forecasts that visitors get on arrival with what then happens to them.

import widening { Forecast }
import ./crowd { Learning, Outcome, Visitor }

pub data Accuracy {
  predicted_wait: F64,  // Means, in seconds.
  actual_wait: F64,
  within_nine_in_ten: F64,  // The share of waits that were, leaving out those told 0 s.
  predicted_matches: F64,   // Shares of the visitors.
  actual_matches: F64,
}

// Scores the visitors from `lowest` to `highest`, after a first tenth in which the pool learns.
// The waits only compare fairly in a crowd that doesn't give up, since that's what they predict.
// Returns the accuracy of `forecast`, and then that of `forecast_at`.
pub fn accuracy(visitors: [Visitor], lowest: Int, highest: Int) -> [Accuracy; 2] {
  var lobby = Learning.new()
  outcomes = crowd.play(edit lobby, visitors).filter((id, _) => {
    id >= visitors.size / 10 and lowest <= visitors[id].position <= highest
  })

  [score(lobby.own, outcomes), score(lobby.typical, outcomes)]
}

fn score(forecasts: [Forecast], outcomes: Map<Int, Outcome>) -> Accuracy {
  scored = outcomes.map((id, outcome) => (forecasts[id], outcome))
  delayed = scored.filter(((told, _)) => told.mean_wait != 0s)
  Accuracy {
    predicted_wait: mean(scored.filter_map(((told, _)) => told.mean_wait?.float_seconds())),
    actual_wait: mean(scored.map(((_, outcome)) => outcome.waited.float_seconds())),
    within_nine_in_ten: share(delayed.map(((told, outcome)) => {
      told.nine_in_ten is some(bound) and outcome.waited <= bound
    })),
    predicted_matches: mean(scored.filter_map(((told, _)) => told.match_chance)),
    actual_matches: share(scored.map(((_, outcome)) => outcome.gap is not none)),
  }
}

fn mean(values: [F64]) -> F64 { values.sum() / F64(values.size) }
fn share(answers: [Bool]) -> F64 { F64(answers.count(answer => answer)) / F64(answers.size) }
