// Which ids are to be kept apart, and for how long.

pub type Blocks<Id: Key + Copy + Owned> {
  // The last instant at which each block is in force. Unlike its end, that can be cut to the last
  // time there is without changing any answer. Ids have no order, so a block is here both ways.
  last_instants: Map<(Id, Id), MonotonicTime>,
  sweep_size: Int = 0,  // Those that are over are dropped when the map outgrows this.
}
  claim every a: Id {
    every b: Id { @last_instants.get((a, b)) == @last_instants.get((b, a)) }
  }

pub fn Blocks.new() -> Blocks<Id> { Blocks { last_instants: Map() } }

// Blocks two ids for a span from now, or for good, unless they're already blocked for longer.
pub fn Blocks.add(edit self, a: Id, b: Id, span: Duration?, now: MonotonicTime) {
  proved require if span is some(length) { length > 0s }

  claim @has_added(old self, a, b, span, now)

  var last = span.map(length => now + (length - 1us)) else MonotonicTime.distant_future()
  if @last_instants.get((a, b)) is some(standing) { last = max(last, standing) }
  @last_instants[(a, b)] = last
  @last_instants[(b, a)] = last

  // Waiting for the map to double spreads a sweep's cost over as many new blocks.
  if @last_instants.size > @sweep_size {
    @last_instants.retain((_, instant) => now <= instant)
    @sweep_size = 2 * @last_instants.size
  }
}

pub fn Blocks.remove(edit self, a: Id, b: Id) {
  claim @has_removed(old self, a, b)

  @last_instants.swap_remove((a, b))
  @last_instants.swap_remove((b, a))
}

// Whether a block between two ids is in force.
pub fn Blocks.has(self, a: Id, b: Id, now: MonotonicTime) -> Bool {
  // The first test spares a pool with no blocks from copying the ids.
  not @last_instants.is_empty() and @last_instants.get((a, b)) is some(last) and now <= last
}

// Whether, at every time from now on, just those are blocked who would have been before, and the
// two ids too while the span lasts.
pub spec fn Blocks.has_added(
  self,
  before: Blocks<Id>,
  a: Id,
  b: Id,
  span: Duration?,
  now: MonotonicTime,
) -> Bool {
  every time: MonotonicTime {
    every x: Id {
      every y: Id {
        is_covered = ((x == a and y == b) or (x == b and y == a))
          and if span is some(length) { time - now < length }
        time < now or @has(x, y, time) == (before.has(x, y, time) or is_covered)
      }
    }
  }
}

// Whether the two ids are free of each other at every time, and all others are as they were.
pub spec fn Blocks.has_removed(self, before: Blocks<Id>, a: Id, b: Id) -> Bool {
  every time: MonotonicTime {
    every x: Id {
      every y: Id {
        @has(x, y, time)
          == (before.has(x, y, time) and not ((x == a and y == b) or (x == b and y == a)))
      }
    }
  }
}
