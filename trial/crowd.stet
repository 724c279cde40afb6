// Makes up crowds of visitors, plays them through a lobby, and scores how they fared.

import random
import widening { Forecast, Member, Pair, Pool, Settings }

pub const settings = Settings { lowest: 0, highest: 3000, hard_limit: 300, long_wait: 1m }

const start = MonotonicTime.distant_past()
const tick = 250ms

pub data Visitor { arrives: Duration, position: Int, patience: Duration }

// Positions follow a bell curve around 1500, and few visitors give up much before `patience`. The
// crowd passes through each of its rates, in arrivals a second, for one `phase`.
pub data Crowd { rates: List<F64>, phase: Duration, patience: Duration }

pub fn Crowd.visitors(self, seed: Int) -> List<Visitor> {
  var rng = random.new(seed), visitors = List<Visitor>()
  for index, rate in @rates {
    var arrives = @phase * index
    loop {
      arrives += duration(exponential(edit rng) / rate)
      if arrives >= @phase * (index + 1) { break }
      position = (1500.0 + 450.0 * rng.normal()).to_int_clamped(settings.lowest, settings.highest)
      patience = duration(@patience.float_seconds() * exponential(edit rng).sqrt())
      visitors.push(Visitor { arrives, position, patience })
    }
  }

  visitors
}

fn exponential(edit rng: random.Rng) -> F64 { -(1.0 - rng.float()).ln() }

fn duration(seconds: F64) -> Duration {
  Duration.from_float_seconds(seconds) else panic("a crowd's times are modest")
}

// A visitor's id is its place in the list.
trait Lobby {
  enter(edit self, id: Int, position: Int, now: MonotonicTime)
  leave(edit self, id: Int, now: MonotonicTime) -> Bool
  pair(edit self, now: MonotonicTime) -> List<Pair<Int>>
}

// It keeps the forecasts that each visitor got on arrival, for itself and for its position.
pub type Learning {
  pool: Pool<Int>,
  pub readonly own: List<Forecast> = [],
  pub readonly typical: List<Forecast> = [],
}

pub fn Learning.new() -> Learning { Learning { pool: Pool.new(settings, start) } }

pub Learning is Lobby {
  fn enter(edit self, id: Int, position: Int, now: MonotonicTime) {
    @pool.arrive(id, position, now) catch e { panic("a visitor was refused: {e}") }
    @own.push(@pool.forecast(id) else panic("it has just arrived"))
    @typical.push(@pool.forecast_at(position) else panic("it's on the scale"))
  }

  fn leave(edit self, id: Int, now: MonotonicTime) -> Bool { @pool.give_up(id, now) }
  fn pair(edit self, now: MonotonicTime) -> List<Pair<Int>> { @pool.advance(now).pairs }
}

// The usual rule: everyone starts at one tolerance, and gains the hard limit's worth in `ramp`.
pub data Fixed { first: Int, ramp: Duration, queue: List<Entry> = [] }
pub data Entry { id: Int, position: Int, arrived_at: MonotonicTime }

pub Fixed is Lobby {
  fn enter(edit self, id: Int, position: Int, now: MonotonicTime) {
    @queue.push(Entry { id, position, arrived_at: now })
  }

  fn leave(edit self, id: Int, _now: MonotonicTime) -> Bool {
    _ = @queue.remove(@queue.find_where(entry => entry.id == id) else return false)
    true
  }

  // As in the pool, the earliest arrival chooses first and takes the nearest.
  fn pair(edit self, now: MonotonicTime) -> List<Pair<Int>> {
    var left = @queue.map(entry => @as_member(entry, now)), pairs = List<Pair<Int>>()
    while not left.is_empty() {
      first = left.remove(0)
      options = left.map(second => {
        Pair { first, second, gap: (first.position - second.position).abs() }
      })

      allowed = options.filter(pair => pair.gap <= min(first.tolerance, pair.second.tolerance))
      nearest = allowed.min_by(pair => pair.gap) else continue
      left.retain(member => member.id != nearest.second.id)
      @queue.retain(entry => entry.id != first.id and entry.id != nearest.second.id)
      pairs.push(nearest)
    }

    pairs
  }
}

fn Fixed.as_member(self, entry: Entry, now: MonotonicTime) -> Member<Int> {
  waited = now - entry.arrived_at
  tolerance = min(@first + (waited * settings.hard_limit) / @ramp, settings.hard_limit)
  Member { id: entry.id, position: entry.position, tolerance, waited }
}

// How one visit ended. A visitor who gave up has no gap.
pub data Outcome { waited: Duration, gap: Int? }

// Returns each visitor's outcome by id. The lobby pairs after each arrival, and on each tick. The
// few who are still waiting after the last arrival are left out, since nobody could come for them.
pub fn play<L: Lobby>(edit lobby: L, visitors: [Visitor]) -> Map<Int, Outcome> {
  var outcomes = Map<Int, Outcome>(), deadlines = Heap<(Duration, Int)>(), next = 0, clock = 0s
  while next < visitors.size {
    clock = clock.round_down(tick) + tick
    is_arrival = visitors[next].arrives <= clock
    if is_arrival { clock = visitors[next].arrives }

    while deadlines.peek() is some((deadline, id)) and deadline <= clock {
      if lobby.leave(id, start + deadline) {
        outcomes[id] = Outcome { waited: visitors[id].patience, gap: none }
      }

      deadlines.pop((a, b) => a < b)
    }

    if is_arrival {
      lobby.enter(next, visitors[next].position, start + clock)
      deadlines.push((clock + visitors[next].patience, next), (a, b) => a < b)
      next += 1
    }

    for pair in lobby.pair(start + clock) {
      for member in [pair.first, pair.second] {
        outcomes[member.id] = Outcome { waited: member.waited, gap: pair.gap }
      }
    }
  }

  outcomes
}

// The mean cost of a visit as Settings defines it, where a match at the hard limit costs 100.
pub fn mean_cost(outcomes: Map<Int, Outcome>) -> F64 {
  var total = 0.0
  for _, outcome in outcomes {
    total += (outcome.waited.float_seconds() / settings.long_wait.float_seconds()).powi(2)
    total += outcome.gap.map(gap => F64(gap) / F64(settings.hard_limit)) else settings.walkout_cost
  }

  100.0 * total / F64(outcomes.size)
}

pub fn fixed_cost(first: Int, ramp: Duration, visitors: [Visitor]) -> F64 {
  var lobby = Fixed { first, ramp }
  mean_cost(play(edit lobby, visitors))
}
