// Follows parties from their arrival until they're paired or leave.

import widening { BadArrival, Counts, Member, Pair, Pool, Settings }
import ./helpers/calls { Call, Name }
import ./helpers/pools { ratings, start }

test "parties at the hard limit are paired by the long wait, and those beyond it never are" {
  var pool = Pool<Text>.new(ratings, start)
  for (id, position) in [("ann", 0), ("bo", 300), ("cy", 2699), ("di", 3000)] {
    pool.arrive(id, position, start)
  }

  expect pool.advance(start + 1m).pairs == [
    Pair {
      first: Member { id: "ann", position: 0, tolerance: 300, waited: 1m },
      second: Member { id: "bo", position: 300, tolerance: 300, waited: 1m },
      gap: 300,
    },
  ]

  expect pool.advance(start + 1000h).pairs == []
  expect pool.tolerance("cy") == 300 and pool.tolerance("ann") is none
  expect pool.counts() == Counts { arrived: 4, waiting: 2, matched: 2, departed: 0 }
}

test "a refused arrival changes nothing" {
  var pool = Pool<Text>.new(ratings, start)
  pool.arrive("ann", 10, start)
  before = pool
  expect pool.arrive("ann", 20, start + 1s) fails :already_waiting
  expect pool.arrive("bo", each(-1, 3001, Int.min_value()), start + 1s) fails :off_scale
  expect pool == before and pool.position("ann") == 10
  expect "{BadArrival.off_scale}" == "the position is outside the pool's scale"
  expect "{BadArrival.already_waiting}" == "a party with that id is already waiting"
}

test "a party that gives up is never paired, and one that was paired can't give up" {
  var pool = Pool<Text>.new(ratings, start)
  for id in ["ann", "bo", "cy"] { pool.arrive(id, 10, start) }
  expect pool.give_up("ann", start) and not pool.give_up("ann", start)
  expect pool.advance(start).pairs.map(pair => (pair.first.id, pair.second.id)) == [("bo", "cy")]
  expect not pool.give_up("bo", start)
  expect pool.counts() == Counts { arrived: 3, waiting: 0, matched: 2, departed: 1 }
}

// The model is the caller's own record of who is waiting, where, and at what tolerance.
test "the rules hold through any series of calls" (calls: List<Call>) {
  settings = Settings { lowest: 0, highest: 255, hard_limit: 40, long_wait: 10s, regions: 4 }
  var pool = Pool<Name>.new(settings, start), now = start
  var waiting = Map<Name, (Int, Int)>(), arrived = 0, matched = 0, departed = 0
  for call in calls {
    match call {
      :arrive(name, position) => if waiting.has(name) {
        expect pool.arrive(name, position, now) fails :already_waiting
      } else {
        pool.arrive(name, position, now)
        waiting[name] = (position, 0)
        arrived += 1
      }
      :reposition(name, position) => if waiting.has(name) {
        pool.reposition(name, position, now)
        waiting[name].0 = position
      } else {
        expect pool.reposition(name, position, now) fails :not_waiting
      }
      :give_up(name) => {
        expect pool.give_up(name, now) == waiting.has(name)
        if waiting.swap_remove(name) is not none { departed += 1 }
      }
      :withdraw(name) => {
        expect pool.withdraw(name, now) == waiting.has(name)
        if waiting.swap_remove(name) is not none { departed += 1 }
      }
      :pass(tenths) => now += 100ms * tenths
      :advance => {
        for pair in pool.advance(now).pairs {
          for member in [pair.first, pair.second] {
            (position, tolerance) = waiting.swap_remove(member.id) else panic("it wasn't waiting")
            expect member.position == position and tolerance <= member.tolerance <= 40
            expect (pair.first.position - pair.second.position).abs() <= member.tolerance
            matched += 1
          }
        }

        for a, (here, _) in waiting {
          for b, (there, _) in waiting {
            gap = (here - there).abs()
            expect a == b or [a, b].any(name => pool.tolerance(name) is some(t) and t < gap)
          }
        }
      }
    }

    for name in Name.all {
      expect (pool.tolerance(name) is not none) == waiting.has(name)
      tolerance = pool.tolerance(name) else continue
      expect waiting[name].1 <= tolerance <= 40
      waiting[name].1 = tolerance
    }

    expect pool.counts() == Counts { arrived, waiting: waiting.size, matched, departed }
  }
}
