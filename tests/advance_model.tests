// Checks `advance` against a plain search, which takes only the published schedules from the pool.

import widening { Member, Pair, Pool, Settings }
import ./helpers/pools { start }

const settings = Settings { lowest: 0, highest: 39, hard_limit: 4, long_wait: 3s, regions: 4 }

// The queue is in order of arrival. Gives a turn to each party that has waited at least `wait`.
fn take_turns(edit queue: List<Member<Int>>, wait: Duration, is_mutual: Bool) -> List<Pair<Int>> {
  var pairs = List<Pair<Int>>()
  for first in queue.filter(member => member.waited >= wait) {
    if not queue.has(first) { continue }
    var options = List<Pair<Int>>()
    for other in queue {
      gap = (first.position - other.position).abs()
      limit = if is_mutual { min(first.tolerance, other.tolerance) } else { settings.hard_limit }
      second = Member { ..other, tolerance: max(other.tolerance, gap) }
      if other != first and gap <= limit { options.push(Pair { first, second, gap }) }
    }

    pair = options.min_by(option => (option.gap, option.second.id)) else continue
    queue.retain(member => member.id != first.id and member.id != pair.second.id)
    pairs.push(pair)
  }

  pairs
}

// Each region has a crowd at one position, which pairs off at once and keeps the schedules tight.
// Each drawn number gives a guest's position, and one in three also ends the second.
test "advance makes the pairs that a plain search does, with guests beside any crowd" (
  drawn: List<u8>,
) {
  var pool = Pool<Int>.new(settings, start), queue = List<Member<Int>>(), now = start
  for number in drawn {
    var positions: List<Int> = [Int(number) % 40]
    ends_second = number % 3 == 0
    if ends_second { positions.append(List.filled_by(80, at => at % 4 * 10)) }
    for position in positions {
      id = pool.counts().arrived
      pool.arrive(id, position, now)
      queue.push(Member { id, position, tolerance: 0, waited: 0s })
    }

    if not ends_second { continue }
    pairs = pool.advance(now).pairs
    for edit member in queue {
      schedule = pool.regions[member.position / 10].schedule
      member.tolerance = max(member.tolerance, schedule.tolerance_after(member.waited))
    }

    mutual = take_turns(edit queue, 0s, is_mutual: true)
    expect pairs == mutual + take_turns(edit queue, settings.long_wait, is_mutual: false)
    expect pool.counts().waiting == queue.size
    for member in queue { expect pool.tolerance(member.id) == member.tolerance }

    now += 1s
    for edit member in queue { member.waited += 1s }
  }
}
