// Series of calls, which tests generate and make on a small pool.

import widening { Pool, Settings }

pub const small = Settings { lowest: 0, highest: 255, hard_limit: 40, long_wait: 10s, regions: 3 }

pub type Name = ann | bo | cy | di | ed | flo

pub type Call =
  | arrive(Name, u8)
  | reposition(Name, u8)
  | give_up(Name)
  | withdraw(Name)
  | pass(u8)
  | advance

// Makes a call, and returns whether it gave the pool a time that the pool took.
pub fn obey(edit pool: Pool<Name>, call: Call, now: MonotonicTime) -> Bool {
  match call {
    :arrive(name, position) => pool.arrive(name, position, now) catch _ { return false }
    :reposition(name, position) => pool.reposition(name, position, now) catch _ { return false }
    :give_up(name) => return pool.give_up(name, now)
    :withdraw(name) => return pool.withdraw(name, now)
    :pass(_) => return false
    :advance => _ = pool.advance(now)
  }

  true
}

// A pool three quarters of a long wait after `from`, which has learned of a crowd and has parties
// waiting. Generated calls alone would seldom get it this far.
pub fn under_way(settings: Settings, from: MonotonicTime) -> Pool<Name> {
  tenth = settings.long_wait / 10
  var pool = Pool<Name>.new(settings, from)
  for tick in 0..8 {
    for name in Name.all { _ = pool.withdraw(name, from + tenth * tick) }
    for name in Name.all {
      pool.arrive(name, 30 * Int(name) + 20, from + tenth * tick) catch e { panic("{e}") }
    }

    _ = pool.advance(from + tenth * tick + tenth / 2)
  }

  pool
}
