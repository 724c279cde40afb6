// Compares the forecasts that visitors get on arrival with what then happens to them.

import ./crowd { Learning, Visitor }

pub data Accuracy {
  predicted_wait: F64,  // Means, in seconds.
  actual_wait: F64,
  within_nine_in_ten: F64,  // The share of waits that were.
  predicted_matches: F64,   // Shares of the visitors.
  actual_matches: F64,
}

// Scores the visitors from `lowest` to `highest`, after a first tenth in which the pool learns.
// The waits only compare fairly in a crowd that doesn't give up, since that's what they predict.
pub fn accuracy(visitors: [Visitor], lowest: Int, highest: Int) -> Accuracy {
  var lobby = Learning.new()
  outcomes = crowd.play(edit lobby, visitors).filter((id, _) => {
    id >= visitors.size / 10 and lowest <= visitors[id].position <= highest
  })

  scored = outcomes.map((id, outcome) => (lobby.forecasts[id], outcome))
  Accuracy {
    predicted_wait: mean(scored.filter_map(((told, _)) => told.mean_wait?.float_seconds())),
    actual_wait: mean(scored.map(((_, outcome)) => outcome.waited.float_seconds())),
    within_nine_in_ten: share(scored.map(((told, outcome)) => {
      told.nine_in_ten is some(bound) and outcome.waited <= bound
    })),
    predicted_matches: mean(scored.filter_map(((told, _)) => told.match_chance)),
    actual_matches: share(scored.map(((_, outcome)) => outcome.gap is not none)),
  }
}

fn mean(values: [F64]) -> F64 { values.sum() / F64(values.size) }
fn share(answers: [Bool]) -> F64 { F64(answers.count(answer => answer)) / F64(answers.size) }
