// Checks every call against a plain model that forgets nothing, in a lobby with blocks, declines
// and corrections. The model takes only the published schedules from the pool.

import random
import widening { Counts, Member, Pair, Pool, Region, Settings }
import ./helpers/pools { start }

const settings = Settings { lowest: 0, highest: 9, hard_limit: 4, long_wait: 3s, regions: 1 }
const guests = 7

data Visit { number: Int, id: Int, position: Int, tolerance: Int, since: MonotonicTime }
data Block { ids: List<Int>, since: MonotonicTime, span: Duration? }
data Made { visits: List<Visit>, at: MonotonicTime }

type Model {
  time: MonotonicTime = start,
  queue: List<Visit> = [],  // In order of arrival.
  blocks: List<Block> = [],
  made: List<Made> = [],
  counts: Counts = Counts { arrived: 0, waiting: 0, matched: 0, departed: 0 },
}

fn Model.is_blocked(self, a: Int, b: Int, time: MonotonicTime) -> Bool {
  @blocks.any(block => {
    block.ids == [a, b].sorted() and (block.span.map(span => time - block.since < span) else true)
  })
}

fn Model.arrive(edit self, id: Int, position: Int, now: MonotonicTime) -> Bool {
  if @queue.any(visit => visit.id == id) { return false }
  @time = max(@time, now)
  @queue.push(Visit { number: @counts.arrived, id, position, tolerance: 0, since: @time })
  @counts.arrived += 1
  @made.retain(made => made.visits.all(visit => visit.id != id))
  true
}

fn Model.reposition(
  edit self,
  id: Int,
  position: Int,
  regions: [Region],
  now: MonotonicTime,
) -> Bool {
  at = @queue.find_where(visit => visit.id == id) else return false
  @time = max(@time, now)
  @queue[at].position = position
  @queue[at].widen(regions, @time)
  true
}

fn Visit.widen(edit self, regions: [Region], time: MonotonicTime) {
  home = regions.first_where(region => region.highest >= @position) else panic("it's on the scale")
  @tolerance = max(@tolerance, home.schedule.tolerance_after(time - @since))
}

fn Model.leave(edit self, id: Int, now: MonotonicTime) -> Bool {
  at = @queue.find_where(visit => visit.id == id) else return false
  @time = max(@time, now)
  @queue.remove(at)
  @counts.departed += 1
  true
}

fn Model.block(edit self, a: Int, b: Int, span: Duration?, now: MonotonicTime) {
  @time = max(@time, now)
  @blocks.push(Block { ids: [a, b].sorted(), since: @time, span })
}

fn Model.unblock(edit self, a: Int, b: Int, now: MonotonicTime) -> Bool {
  if not @is_blocked(a, b, max(@time, now)) { return false }
  @time = max(@time, now)
  @blocks.retain(block => block.ids != [a, b].sorted())
  true
}

fn Model.decline(edit self, id: Int, now: MonotonicTime) -> Int? {
  at = try @made.find_where(made => made.visits.any(visit => visit.id == id))
  if max(@time, now) - @made[at].at >= settings.long_wait { return none }
  partner = @made.remove(at).visits.filter(visit => visit.id != id)[0]
  @queue = (@queue + [partner]).sorted_by(visit => visit.number)
  @counts.matched -= 2
  @counts.departed += 1
  @block(id, partner.id, settings.long_wait, now)
  partner.id
}

fn Model.take_turns(edit self, are_overdue: Bool) -> List<Pair<Int>> {
  var pairs = List<Pair<Int>>()
  for first in @queue.filter(
    visit => not are_overdue or @time - visit.since >= settings.long_wait
  ) {
    if not @queue.has(first) { continue }
    options = @queue.filter(other => {
      limit = if are_overdue { settings.hard_limit } else { min(first.tolerance, other.tolerance) }
      other != first and gap(first, other) <= limit and not @is_blocked(first.id, other.id, @time)
    })

    var second = copy (options.min_by(other => (gap(first, other), other.number)) else continue)
    second.tolerance = max(second.tolerance, gap(first, second))
    @queue.retain(visit => visit.id != first.id and visit.id != second.id)
    @made.push(Made { visits: [first, second], at: @time })
    @counts.matched += 2
    pairs.push(Pair { first: @member(first), second: @member(second), gap: gap(first, second) })
  }

  pairs
}

fn gap(a: Visit, b: Visit) -> Int { (a.position - b.position).abs() }

fn Model.member(self, visit: Visit) -> Member<Int> {
  Member {
    id: visit.id,
    position: visit.position,
    tolerance: visit.tolerance,
    waited: @time - visit.since,
  }
}

fn Model.has_partner_at_hand(self, id: Int, regions: [Region]) -> Bool {
  var queue = copy @queue
  for edit visit in queue { visit.widen(regions, @time) }
  own = queue.first_where(visit => visit.id == id) else return false
  queue.any(other => {
    both = [own, other]
    is_overdue = both.any(visit => @time - visit.since >= settings.long_wait)
    is_close = both.all(visit => gap(own, other) <= visit.tolerance)
      or (is_overdue and gap(own, other) <= settings.hard_limit)
    other.id != id and is_close and not @is_blocked(id, other.id, @time)
  })
}

// A crowd at one position pairs off at once, and keeps its region's schedule tight.
fn advance_both(edit pool: Pool<Int>, edit model: Model, crowd: Int, now: MonotonicTime) {
  for id in guests..guests + crowd {
    if model.arrive(id, 9, now) { pool.arrive(id, 9, now) }
  }

  pairs = pool.advance(now).pairs
  model.time = max(model.time, now)
  for edit visit in model.queue { visit.widen(pool.regions, model.time) }

  mutual = model.take_turns(are_overdue: false)
  expect pairs == mutual + model.take_turns(are_overdue: true)
}

test "a lobby with blocks and declines agrees with a plain model" (seed: u32) {
  var pool = Pool<Int>.new(Settings { ..settings, regions: each(1, 3) }, start), model = Model {}
  var rng = random.new(seed), clock = start
  crowd = 20 * (Int(seed) % 2)
  for _ in 0..350 {
    (a, b) = (rng.below(guests), rng.below(guests))
    clock += 500ms * Int(rng.chance(0.2))
    now = clock - 500ms * rng.below(2)
    match rng.below(14) {
      0..=3 => {
        position = rng.below(10)
        if model.arrive(a, position, now) {
          pool.arrive(a, position, now)
        } else {
          expect pool.arrive(a, position, now) fails :already_waiting
        }
      }
      4 => expect pool.give_up(a, now) == model.leave(a, now)
      5 | 6 => if a != b {
        span: Duration? = if rng.chance(0.2) { none } else { 500ms * rng.between(1, 12) }
        pool.block(a, b, span, now)
        model.block(a, b, span, now)
      }
      7 => expect pool.unblock(a, b, now) == model.unblock(a, b, now)
      8 | 9 => expect pool.decline(a, now) == model.decline(a, now)
      10 | 11 => {
        position = rng.between(-1, 10)
        if not 0 <= position <= 9 {
          expect pool.reposition(a, position, now) fails :off_scale
        } else if model.reposition(a, position, pool.regions, now) {
          pool.reposition(a, position, now)
        } else {
          expect pool.reposition(a, position, now) fails :not_waiting
        }
      }
      else => advance_both(edit pool, edit model, crowd, now)
    }

    expect pool.counts() == Counts { ..model.counts, waiting: model.queue.size }
    for visit in model.queue {
      expect pool.position(visit.id) == visit.position
        and pool.tolerance(visit.id) == visit.tolerance
    }

    for id in 0..guests {
      expect pool.is_blocked(a, id) == model.is_blocked(a, id, model.time)
    }

    expect (pool.forecast(a)?.mean_wait == 0s)
      == (model.counts.arrived >= 20 and model.has_partner_at_hand(a, pool.regions))
  }
}
