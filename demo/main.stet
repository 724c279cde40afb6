// A game lobby through one evening, as its crowd grows and thins. The players and the time are
// simulated, so it runs at once. A real lobby would pass `Clock.monotonic()` as the time.

import random
import widening { Pool, Settings }

fn main() {
  var now = Clock.monotonic(), rng = random.new(7), next_id = 0
  settings = Settings { lowest: 0, highest: 3000, hard_limit: 300, long_wait: 1m }
  var pool = Pool<Int>.new(settings, now)

  // When each waiting player will lose patience. The pool only finds out as they leave.
  var deadlines = Map<Int, MonotonicTime>()
  for (title, per_second) in [("Afternoon", 0.3), ("Peak", 8.0), ("Late night", 0.1)] {
    var gaps = List<Int>()
    for _ in 0..20m / 100ms {
      now += 100ms
      if rng.chance(per_second / 10.0) {
        skill = (1500.0 + 450.0 * rng.normal()).to_int_clamped(0, 3000)
        pool.arrive(next_id, skill, now)
        deadlines[next_id] = now + 1s * rng.between(20, 90)
        next_id += 1
      }

      for pair in pool.advance(now).pairs {
        deadlines.swap_remove(pair.first.id)
        deadlines.swap_remove(pair.second.id)
        gaps.push(pair.gap)
      }

      for id in deadlines.filter((_, deadline) => deadline <= now).keys() {
        _ = pool.give_up(id, now)
        deadlines.swap_remove(id)
      }
    }

    Console.print("{title}: {gaps.size} pairs, with a mean gap of {gaps.sum() / gaps.size}")
    print_schedules(pool)
  }

  counts = pool.counts()
  Console.print(
    "{counts.arrived} arrived: {counts.matched} matched, "
      + "{counts.departed} gave up and {counts.waiting} waiting"
  )
}

fn print_schedules(pool: Pool<Int>) {
  Console.print("      skill  gap at 0s   10s   30s   60s  mean wait  matched")
  for region in [pool.regions[10], pool.regions[13], pool.regions[16]] {
    gaps = [0s, 10s, 30s, 60s].map(wait => "{region.schedule.tolerance_after(wait)}".pad_start(6))
    forecast = pool.forecast_at(region.lowest) else panic("a region is on the scale")
    wait = forecast.mean_wait.map(mean => "{mean.seconds()}s") else "unknown"
    chance = forecast.match_chance.map(share => "{(100.0 * share).round()}%") else "unknown"
    Console.print(
      "  {region.lowest}-{region.highest}     {gaps.join("")}"
        + "{wait.pad_start(11)}{chance.pad_start(9)}"
    )
  }

  Console.print("")
}
