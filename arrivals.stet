// Learns how often parties arrive in each region.
//
// A rate is a count over the time that it took, and both are forgotten together. A quiet region
// needs a long memory to say anything, but in a busy one that would only hide a change in the
// crowd. So memory fades with time, and is also cut back to what's enough for a steady estimate.
// It's dropped altogether when the last few moments show that a crowd has come.

const enough_arrivals = 20.0

// These are in long waits. The shortest memory keeps a burst from looking like a lasting crowd.
const fading_time = 15.0
const shortest_memory = 0.25
const revision_period = 0.05

type Tally { count: F64 = 0.0, seconds: F64 = 0.0, as_of: MonotonicTime }

pub type Arrivals {
  pub readonly rates: List<F64>,  // Arrivals a second in each region, as of the last revision.
  tallies: List<Tally>,
  recent: List<Tally>,  // These fade in the shortest memory.
  long_wait: F64,       // In seconds.
  revised_at: MonotonicTime,
  since_revision: Int = 0,
}

pub fn Arrivals.new(regions: Size, long_wait: Duration, now: MonotonicTime) -> Arrivals {
  Arrivals {
    rates: List.filled(regions, 0.0),
    tallies: List.filled(regions, Tally { as_of: now }),
    recent: List.filled(regions, Tally { as_of: now }),
    long_wait: long_wait.float_seconds(),
    revised_at: now,
  }
}

pub fn Arrivals.record(edit self, region: Int, now: MonotonicTime) {
  @fade(region, now)
  @tallies[region].count += 1.0
  @recent[region].count += 1.0
  @since_revision += 1
}

// A revision is due once a period, and sooner in a surge. That matters because a party can't take
// back a tolerance that was meant for an empty pool.
pub fn Arrivals.is_revision_due(self, now: MonotonicTime) -> Bool {
  period = revision_period * @long_wait
  is_surge = F64(@since_revision) > 2.0 * period * @rates.sum()
  is_surge or (now - @revised_at).float_seconds() >= period
}

pub fn Arrivals.revise(edit self, now: MonotonicTime) {
  for region in 0..@rates.size {
    @fade(region, now)
    edit tally = @tallies[region]
    if @recent[region].is_far_above(tally) { tally = @recent[region] }

    // A new pool has been watching for almost no time, which would make any count a huge rate.
    @rates[region] = tally.count / max(tally.seconds, revision_period * @long_wait)
    tally.cut_back(shortest_memory * @long_wait)
  }

  @revised_at = now
  @since_revision = 0
}

fn Arrivals.fade(edit self, region: Int, now: MonotonicTime) {
  @tallies[region].fade(now, fading_time * @long_wait)
  @recent[region].fade(now, shortest_memory * @long_wait)
}

// Whether the count is five more than twice the usual rate would give, which is seldom chance.
fn Tally.is_far_above(self, usual: Tally) -> Bool {
  (@count - 5.0) * usual.seconds > 2.0 * usual.count * @seconds
}

// Brings the tally up to date. Whatever is `fading_seconds` old counts for 1/e of what's new.
fn Tally.fade(edit self, now: MonotonicTime, fading_seconds: F64) {
  lost = -(-(now - @as_of).float_seconds() / fading_seconds).expm1()
  @count -= @count * lost
  @seconds += (fading_seconds - @seconds) * lost
  @as_of = now
}

fn Tally.cut_back(edit self, shortest_seconds: F64) {
  if @count <= enough_arrivals or @seconds <= shortest_seconds { return }
  kept = max(enough_arrivals / @count, shortest_seconds / @seconds)
  @count *= kept
  @seconds *= kept
}
