// Learns how often parties arrive in each region.
//
// A rate is a count over the time that it took, and both are forgotten together. A quiet region
// needs a long memory to say anything, but in a busy one that would only hide a change in the
// crowd. So memory fades with time, and is also cut back to what's enough for a steady estimate.
// It's dropped altogether when a rush or a silence shows that the crowd has changed.

const enough_arrivals = 20.0

// These are in long waits. The shortest memory keeps a burst from looking like a lasting crowd.
const fading_time = 15.0
const shortest_memory = 0.25
const revision_period = 0.05

type Tally { count: F64 = 0.0, seconds: F64 = 0.0 }

// What's remembered of one region.
type Memory {
  usual: Tally = Tally {},
  recent: Tally = Tally {},   // This fades in the shortest memory.
  silence: Tally = Tally {},  // The time since the last arrival, which fades as `usual` does.
  as_of: MonotonicTime,
  drop: Drop? = none,          // The last one.
  revised_seconds: F64 = 0.0,  // The usual time, as the last revision found it.
}

// A silence showed that the crowd had gone, and only this share of its count was kept.
type Drop { at: MonotonicTime, kept: F64 }

pub type Arrivals {
  pub readonly rates: List<F64>,  // Arrivals a second in each region, as of the last revision.
  memories: List<Memory>,
  long_wait: F64,  // In seconds.
  revised_at: MonotonicTime,
  counted: F64 = 0.0,         // Arrivals before then.
  since_revision: F64 = 0.0,  // Arrivals since then.
} where memories.size == rates.size
  claim every pub method { @rates.size == old @rates.size }

pub fn Arrivals.new(regions: Size, long_wait: Duration, now: MonotonicTime) -> Arrivals {
  claim result.rates.size == regions

  Arrivals {
    rates: List.filled(regions, 0.0),
    memories: List.filled(regions, Memory { as_of: now }),
    long_wait: long_wait.float_seconds(),
    revised_at: now,
  }
}

pub fn Arrivals.record(edit self, region: Int, now: MonotonicTime) {
  require 0 <= region < @rates.size

  edit memory = @memories[region]
  memory.catch_up(now, @long_wait)
  memory.usual.count += 1.0
  memory.recent.count += 1.0
  memory.silence = Tally {}
  @since_revision += 1.0
}

// A revision is due once a period, and sooner in a surge. That matters because a party can't take
// back a tolerance that was meant for an empty pool.
pub fn Arrivals.is_revision_due(self, now: MonotonicTime) -> Bool {
  period = revision_period * @long_wait
  is_surge = @since_revision > 2.0 * period * @rates.sum()
  is_surge or (now - @revised_at).float_seconds() >= period
}

pub fn Arrivals.revise(edit self, now: MonotonicTime) {
  for region, edit memory in @memories {
    memory.catch_up(now, @long_wait)
    if memory.is_oddly_busy() { memory.usual = memory.recent }

    memory.revised_seconds = memory.usual.seconds
    @rates[region] = memory.rate_of(memory.usual.count, @long_wait)
    memory.usual.cut_back(shortest_memory * @long_wait)
  }

  @revised_at = now
  @counted += @since_revision
  @since_revision = 0.0
}

// Returns the rates without one arrival, whose `number` is how many came before it. It takes off
// all that they can still owe to that one. That may be a little too much where memory has been cut
// back or a rush has replaced it, but those leave plenty of other arrivals.
pub fn Arrivals.rates_without(
  self,
  region: Int,
  arrived_at: MonotonicTime,
  number: Int,
) -> List<F64> {
  require 0 <= region < @rates.size

  claim result.size == @rates.size

  var rates = copy @rates
  if F64(number) >= @counted { return rates }  // No revision has counted it yet.

  memory = @memories[region]
  var count = (-(@revised_at - arrived_at).float_seconds() / (fading_time * @long_wait)).exp()
  if memory.drop is some(drop) and arrived_at < drop.at <= @revised_at { count *= drop.kept }

  // Rounding can leave a trace of a region's only arrival.
  rest = rates[region] - memory.rate_of(count, @long_wait)
  rates[region] = if rest > 1e-9 * rates[region] { rest } else { 0.0 }
  rates
}

fn Memory.rate_of(self, count: F64, long_wait: F64) -> F64 {
  // A new pool has been watching for almost no time, which would make any count a huge rate.
  count / max(@revised_seconds, revision_period * long_wait)
}

// Lets time pass with no arrivals. The silence is judged here, since an arrival may end it before
// any revision has seen it.
fn Memory.catch_up(edit self, now: MonotonicTime, long_wait: F64) {
  elapsed = (now - @as_of).float_seconds()
  @usual.fade(elapsed, fading_time * long_wait)
  @silence.fade(elapsed, fading_time * long_wait)
  @recent.fade(elapsed, shortest_memory * long_wait)
  @as_of = now

  if @silence.seconds >= shortest_memory * long_wait and @is_oddly_silent() {
    if @usual.count > 1.0 { @drop = Drop { at: now, kept: 1.0 / @usual.count } }
    @usual = Tally { count: min(@usual.count, 1.0), seconds: @silence.seconds }
    @recent.count = 0.0  // Or what's left of the old crowd would look like a rush.
  }
}

// Whether the recent count is five more than twice what the usual rate would give.
fn Memory.is_oddly_busy(self) -> Bool {
  (@recent.count - 5.0) * @usual.seconds > 2.0 * @usual.count * @recent.seconds
}

// Whether a steady crowd would have put all its arrivals before the silence less than once in
// 1,000.
fn Memory.is_oddly_silent(self) -> Bool {
  max(1.0 - @silence.seconds / @usual.seconds, 0.0).pow(@usual.count) < 0.001
}

// Adds a stretch of time. Whatever is `fading_seconds` old counts for 1/e of what's new.
fn Tally.fade(edit self, elapsed: F64, fading_seconds: F64) {
  lost = -(-elapsed / fading_seconds).expm1()
  @count -= @count * lost
  @seconds += (fading_seconds - @seconds) * lost
}

fn Tally.cut_back(edit self, shortest_seconds: F64) {
  if @count <= enough_arrivals or @seconds <= shortest_seconds { return }
  kept = max(enough_arrivals / @count, shortest_seconds / @seconds)
  @count *= kept
  @seconds *= kept
}
