// A generic function is only proved for the types that the package gives it. This file has every
// claim proved for Text ids, and for a record of the user's own, as well as for Int.

import ./widening { Pool, Settings }

pub data Player { server: u8, name: Text }

pub fn with_int(settings: Settings, id: Int, other: Int, now: MonotonicTime) {
  make_each_call(settings, id, other, now)
}

pub fn with_text(settings: Settings, id: Text, other: Text, now: MonotonicTime) {
  make_each_call(settings, id, other, now)
}

pub fn with_record(settings: Settings, id: Player, other: Player, now: MonotonicTime) {
  make_each_call(settings, id, other, now)
}

// Add any new call of the pool's here.
fn make_each_call<Id: Key + Copy + Owned>(
  settings: Settings,
  id: Id,
  other: Id,
  now: MonotonicTime,
) {
  var pool = Pool<Id>.new(settings, now)
  pool.arrive(id, 0, now)
  pool.reposition(id, 1, now)
  _ = pool.advance(now)
  _ = (pool.tolerance(id), pool.position(id), pool.forecast(id), pool.forecast_at(0))
  _ = (pool.counts(), pool.arrival_rate(0), pool.share_lasting(1s))
  _ = pool.decline(id, now)
  _ = pool.give_up(id, now)
  _ = pool.withdraw(id, now)
  pool.block(id, other, 1s, now)
  _ = pool.is_blocked(id, other)
  _ = pool.unblock(id, other, now)
}
