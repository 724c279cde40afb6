# widening
This Stet package pairs waiting parties by a position such as skill. It's for game lobbies, ride pools and practice partners, which all have to trade a close match against a short wait.

You tell a *pool* who arrives and who gives up. It learns how often parties arrive along the scale and how long they'll wait, and it returns pairs and forecasts. Where the crowd is thick, parties hold out for a close match. Where it's thin, they don't wait for one that won't come.

## Run a lobby
Add the package with `stet add PATH/TO/THIS/FOLDER local/widening`. That checks some of the proofs, which takes about a minute the first time. Then save this as lobby.stet, and run it with `stet run lobby.stet`.

```stet
import local/widening { Pool, Settings }

fn main() {
  start = Clock.monotonic()
  settings = Settings { lowest: 0, highest: 3000, hard_limit: 300, long_wait: 1m }
  var pool = Pool<Text>.new(settings, start)

  pool.arrive("ann", 1500, start)
  pool.arrive("bo", 1510, start)
  pool.arrive("cy", 1900, start)
  pool.arrive("di", 2150, start)
  pool.arrive("ed", 2900, start)

  // A real lobby passes Clock.monotonic(), and advances on a timer and after each arrival.
  for second in 0..=60 {
    for pair in pool.advance(start + 1s * second).pairs {
      Console.print("{pair.first.id} plays {pair.second.id}, {pair.gap} apart, after {second}s")
    }
  }

  if pool.give_up("ed", start + 1m) { Console.print("ed gave up") }
}
```
It prints:
```text
ann plays bo, 10 apart, after 0s
cy plays di, 250 apart, after 24s
ed gave up
```

The distance between two positions is their *gap*, and the widest gap that a party accepts is its *tolerance*. The scale is cut into *regions*, and each has a *schedule* by which tolerances widen as a wait goes on. So Ann and Bo are paired at once, and Cy and Di only after a wait. No gap may pass the *hard limit*, so Ed finds nobody. A party that has waited the *long wait* or longer is *overdue*, and may take a partner that's choosier.

You can also *block* two parties from each other, *correct* a waiting party's position, and report that a party *declined* its match, which gives its partner's place back. The reference below covers these, and forecasts. For a longer example, `stet run demo/main.stet` plays a lobby through an evening.

## What's proved
These hold whatever the pool has learned. Two parties are *in reach* if their gap is within the hard limit and they aren't blocked from each other. They *accept each other* if the gap is also within both of their tolerances.
- **Pairs.** A pair is two different parties who were waiting, and its gap is within both of their tolerances and the hard limit. It reports each one's true position, tolerance and wait. `first` has waited at least as long as `second`.
- **Who gets whom.** After `advance`, no two waiting parties accept each other. Among those who do, the earliest arrival chooses first. It takes its nearest such partner, and the earliest of any that are equally near.
- **Overdue parties.** After `advance`, no overdue party is left waiting with another in reach. Overdue parties choose from those that the rule above leaves, in the same way, but can take anyone in reach.
- **Tolerances.** A tolerance starts at 0, never shrinks, and never passes the hard limit. `advance` and a correction raise it to just what the party's region's schedule then gives, unless it already has more. The one exception is the partner that an overdue party takes, whose tolerance is raised to just the gap. After `advance`, every overdue party is at the hard limit.
- **Counts.** Arrivals always equal waiting plus matched plus departed, and each call moves the counts by just what it reports. After `advance`, each party that was waiting either still is, or is in exactly one of the pairs returned.
- **Schedules.** There are at most 1,000 regions, and they cover the scale with no gap or overlap. Each schedule starts at 0s, widens as a wait goes on, and reaches the hard limit by the long wait. Only `advance` replaces a schedule, and the new one may be tighter. `revised` has the regions whose schedules changed, and no others.
- **Blocks.** Two parties are never paired while a block between them is in force. A block is mutual, and only `block` and `decline` make one. It lasts for just its span, unless another block extends it or `unblock` ends it.
- **Declines.** Either party can decline a pair, but only once, while it's less than a long wait old and neither id has arrived again. The partner waits again with its old position, time of arrival and place, and the tolerance that the pair reported. The party that declined is gone, and the two are blocked for a long wait. The call changes no other party, and no learned rate or patience.
- **Corrections.** A corrected party waits at its new position, with its old time of arrival, place and blocks. No other call moves a waiting party. The call changes no count, schedule or other party, and no learned rate or patience.
- **Forecasts.** There's one for each waiting party and each position on the scale, and for no others. It says nothing until 20 parties have arrived, and always gives a chance from then on. From then on too, a party with a partner at hand is told 0 s, 0 s and a chance of 1. No forecast gives a mean wait of over 100 long waits, or a `nine_in_ten` without a mean.
- **Time.** The pool's time is the latest that it has been given by a call that it didn't refuse. Every wait and span is measured by it.
- **Refusals.** An arrival, a correction or a block is refused only for the reasons that the reference gives. A call that fails changes nothing, and nor does a `give_up`, `withdraw`, `unblock` or `decline` that returns false or none.
- **No panics.** `Pool.new` and every call on a pool come to an end without a panic, for any arguments. The one exception is the step of `arrive` that adds and counts the party, since its count overflows after 2^63 arrivals.

The proofs don't say that a schedule is a good one, or that a forecast's figures are right. Nor do they promise anyone a match, or cover running out of memory or time. They're checked for ids that are an Int, a Text or the sample record in proved.stet, though the code is the same for others. `stet add` mentions two more guards, a call of `panic` and a loop, because it doesn't use the claims that rule those out.

## What's only tested
- All of the learning and planning is only tested, by examples and simulated crowds, and so are the figures in a forecast. That includes when schedules are revised, and the effect of `walkout_cost`.
- Tests show that every arrival and wait is learned from, and no stretch of a wait twice. They show that a few walkouts, or any number of instant ones, leave the others' matches as they were, and that real impatience is still learned.
- Tests show that a forecast uses the party's latest position, wait and tolerance, and leaves out its own arrival. They show that a party with no partner at hand isn't told 0 s, and that waits within 100 long waits are given.
- Tests show which settings are refused, that regions are nearly equal in width, and that blocks which are over and pairs too old to decline are dropped.
- The scripts in test/ time the pool with up to a million parties. They fail if an order of arrival, overdue parties or blocks make `advance` many times slower, or if a large crowd does that to a correction. None fails for a small loss of speed.

## Reference
A pool is a plain value that reads no clock and uses no ports. If several tasks use one, keep it in a shared type. A time that's earlier than one the pool has seen counts as that latest time.

### Settings
- `lowest` and `highest` are the ends of the scale. Keep them close to the positions that really occur. Positions are whole numbers, so multiply a rating such as 25.37 by 100.
- `hard_limit` is the widest gap that a pair may ever have.
- `long_wait` is the wait that's as bad as a match at the hard limit, and half of it is a quarter as bad. Raise it for closer matches, or lower it for quicker ones.
- `walkout_cost` is how many matches at the hard limit are as bad as one walkout. It's 2 by default.
- `regions` is how many equal parts of the scale get their own schedule. It's 20 by default, and has to be from 1 to 1,000 whatever the scale.

### Arriving, pairing and leaving
`arrive(id, position, now)` adds a party. It fails if the position is off the scale, or the id is already waiting.

`advance(now)` revises the schedules, widens tolerances and makes pairs, which no other call does. It returns the `pairs`, and the regions that were `revised`. The pairs of parties who accept each other come first, and then those that overdue parties made, with the overdue party as `first`. A party passes over anyone that it's blocked from. Each call looks at everyone who's waiting, so with many thousands waiting, call it only on a timer.

`give_up(id, now)` reports a walkout, and `withdraw(id, now)` reports a party that leaves for another reason, which isn't taken for impatience. Both return false if the party isn't waiting. A party that leaves at once is learned from as if it had withdrawn.

`reposition(id, position, now)` corrects a waiting party's position. Its tolerance rises at once to what the new position's schedule gives for its whole wait. The call fails with `off_scale`, or else with `not_waiting`.

### Blocks
`block(a, b, span, now)` keeps two ids apart for a span from the pool's time, or for good if the span is none. They needn't be waiting, and a pair that they're already in stands. If they're already blocked, the later end stands. The call fails with `same_id`, or else with `span_not_positive`.

`unblock(a, b, now)` ends a block, even one that a decline made, and returns false if none is in force by then. `is_blocked(a, b)` says whether one is in force at the pool's time.

### Ready checks
When a match falls through, call `decline(id, now)` for the party that turned it down or never showed up. It returns the partner's id, or none if the pair can't be declined. The partner waits again as it was, so don't pass it to `arrive`. If neither party answers, `decline` one and then `withdraw` the other, before the next `advance`.

```stet
import local/widening { Pool, Settings }

fn main() {
  start = Clock.monotonic()
  settings = Settings { lowest: 0, highest: 3000, hard_limit: 300, long_wait: 1m }
  var pool = Pool<Text>.new(settings, start)

  // Ann never wants to meet Bo, so she's paired with Cy.
  pool.block("ann", "bo", none, start)
  for id in ["ann", "bo", "cy"] { pool.arrive(id, 1500, start) }
  for pair in pool.advance(start).pairs {
    Console.print("{pair.first.id} and {pair.second.id}, are you ready?")
  }

  // Cy doesn't answer. Ann is back at the front, so she gets Di before Bo can.
  if pool.decline("cy", start + 10s) is some(partner) { Console.print("{partner} waits again") }
  pool.arrive("di", 1500, start + 12s)
  for pair in pool.advance(start + 12s).pairs {
    Console.print("{pair.first.id} and {pair.second.id}, are you ready?")
  }
}
```

### Forecasts
`forecast(id)` is for a waiting party, and `forecast_at(position)` is for a typical newcomer. Each gives the `mean_wait` and the `nine_in_ten` wait of a party that stays, and the `match_chance` of one with ordinary patience. All three are none until 20 parties have arrived. After that, both waits are none if the pool knows of nobody in reach, or if the mean would be over 100 long waits, so look at the chance too. Beside a crowd that's too choosy to accept the gap, the wait is about the long wait.

`forecast(id)` first looks for a *partner at hand*. That's another waiting party in reach, where either the gap is within both tolerances or one of the two is overdue. Each tolerance is taken as the greater of what the party has and what its schedule now gives. A party with no such partner is forecast as having looked and found nobody, from the learned rates without its own arrival. `forecast_at` uses the learned rates alone.

### Reading the pool
- `regions` has each region's bounds and its `schedule`, which has `steps` and `tolerance_after(wait)`.
- `tolerance(id)` and `position(id)` return those of a waiting party.
- `arrival_rate(position)` returns the learned arrivals a second in that position's region.
- `share_lasting(wait)` returns the learned share of parties that would wait that long.
- `counts()` returns how many parties have `arrived`, and how many are `waiting`, `matched` and `departed`.

## Limits
**Settings**
- Regions don't follow the crowd, and the pool sees no detail within one. So a scale that's much too wide gives poor matches and forecasts.
- A huge `hard_limit` makes matches nearly random, since it also sets the price of waiting.
- Many regions, or a very long `long_wait`, make a change in the crowd slow to notice. Many regions with a very short one leave time for little but revising.

**Ready checks**
- A ready check has to be shorter than `long_wait`.
- A party that quits during one can be put back, unless it's withdrawn after the decline. One that arrives again before the decline costs its partner its place.
- A correction during one is refused, so send it again if the party is put back.
- A decline names an id and not a pair, so a late one undoes that id's newer pair.

**Pairing**
- An overdue party waits on for as long as those in its reach pair off with each other, as when they always arrive in twos.
- A mistaken correction can leave a party wide, since a tolerance never shrinks.
- One time that's far ahead freezes the pool, until the true time catches up.

**Learning**
- Arriving at a placeholder rating defeats the learning, since an arrival counts where it was made and not where it's corrected to.
- Waves aren't learned. Each is taken for a lasting rush until the silence after it is noticed.
- The whole pool shares one patience, which is blurred beyond four long waits.
- More than a few walkouts can widen everyone's gaps for hours, even if they all come from one client that keeps retrying. So report a retry with `withdraw`.

**Forecasts**
- They're rough just after the 20th arrival. They assume that `advance` is called often, and that arrivals are steady and evenly spread within a region. So a shared starting rating misleads its neighbors' forecasts.
- A retrying client's earlier arrivals count as other people's.
- They allow for blocks only in finding a partner at hand. A party that's blocked from much of the crowd will wait longer than it's told, and may never be matched.
- A partner at hand isn't a promise. Someone else may take it first, it may leave, or the next `advance` may tighten a schedule.
- `forecast_at` doesn't see who is waiting, or arrivals since the last revision. Where a crowd has only just come, it may give no chance at all.

## Measurements
trial/main.stet plays simulated crowds through the pool and through 40 fixed schedules, and picks the best of those for each crowd with hindsight. It takes a few minutes. The table has the mean cost of a visit, from its gap, its wait and any walkout, where a match at the hard limit costs 100. The planner was tuned on these crowds, and hasn't been tried on real ones.

| Crowd | Arrivals a second | This package | Best fixed schedule | Start at 25, add 5 a second |
|-|-|-:|-:|-:|
| Very thin | 0.03 | 160.7 | 160.8 | 201.4 |
| Thin | 0.2 | 63.0 | 63.6 | 84.0 |
| Steady | 2 | 16.1 | 17.4 | 17.5 |
| Impatient | 2 | 39.5 | 40.7 | 72.3 |
| Patient | 2 | 12.9 | 14.8 | 14.8 |
| Busy | 30 | 2.9 | 3.1 | 5.1 |
| Changing | 0.1 to 10 | 11.6 | 12.6 | 13.3 |

In steady crowds, forecast mean waits were from 3% too short to 18% too long, and chances were within 4 points. From 88% to 95% of those who were told to wait were matched within `nine_in_ten`. At a crowd's sharp edge, waits were up to 50% too long, and beside a crowd up to 30% too short.

A million arrivals take about a second, a correction about 0.1 microseconds, and a forecast about 5. `forecast(id)` also takes a few milliseconds for each million waiting, and `advance` about half a microsecond for each party. A revision takes about a millisecond with 20 regions. With 1,000 it takes up to 0.3 s, and the pool about 80 MB. A block costs `advance` nothing until a party has to pass over it, and a million take about 100 MB with Int ids. At most twice as many blocks are kept as were ever in force at once, and `advance` drops a pair by the time that it's two long waits old.

## Finding your way in the code
- widening.stet has the pool, and pool/ has its calls, by subject.
- roster.stet records who waits, and roster/ has the two searches for partners.
- arrivals.stet and patience.stet learn, planner.stet chooses the schedules, and forecast.stet predicts waits.
- proofs/ has the lemmas. NOTES.md lists the rules that must always hold, and some finer ones.
- tests/ has the pool's tests by subject, and each module's own are beside it. Check a change with `stet prove --thorough` and `stet test --thorough --scripts`.
