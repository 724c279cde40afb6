// Cuts a wait into the stages that schedules, patience and forecasts all use.
//
// Stages start short and grow, since a busy pool decides everything in its first moments and a thin
// one doesn't need the detail.

// The stage that begins at the long wait. The last one begins at four times that, and never ends.
pub const long_stage = 25
pub const last_stage = 2 * long_stage

// This keeps the last stage's start well within what a Duration holds.
pub const longest_wait = 24h * 365_250

pub type Stages { starts: List<Duration> } where starts.size == last_stage + 1
  claim @starts[0] == 0s
  claim every j in 0..@starts.size {
    every i in 0..j { @starts[i] < @starts[j] }
  }

pub fn Stages.new(long_wait: Duration) -> Stages {
  require 1ms <= long_wait <= longest_wait

  claim result.start(long_stage) == long_wait

  whole = i128(long_wait.micros())
  Stages {
    starts: List.filled_by(last_stage + 1, stage => {
      Int(whole * stage * stage / (long_stage * long_stage)) * 1us
    }),
  }
}

pub fn Stages.start(self, stage: Int) -> Duration {
  require 0 <= stage <= last_stage

  @starts[stage]
}

// Returns the stage of a party that has waited this long.
pub fn Stages.after(self, waited: Duration) -> Size {
  claim result <= last_stage
  claim result == 0 or @start(result) <= waited
  claim result == last_stage or waited < @start(result + 1)

  @starts[1..].partition_point(start => start <= waited)
}

pub fn Stages.seconds_in(self, stage: Int) -> F64 {
  require 0 <= stage < last_stage

  (@starts[stage + 1] - @starts[stage]).float_seconds()
}

pub fn Stages.long_seconds(self) -> F64 { @starts[long_stage].float_seconds() }
