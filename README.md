# widening
A Stet package that pairs waiting parties by a position such as skill, for game lobbies, ride pools and practice partners. It learns how often parties arrive along the scale and how long they'll wait, and gives each region its own schedule for widening the acceptable gap. Where the crowd is thick, parties hold out for a close match. Where it's thin, they don't wait for one that won't come. A party that has waited too long takes the nearest partner in reach, even from a crowd that's choosier. Parties can be blocked from each other, one whose match is declined gets its place back, and one whose position is corrected keeps its place.

Add it with `stet add PATH/TO/THIS/FOLDER local/widening`. That checks some of the proofs, which takes about a minute the first time.

```stet
import local/widening { Pool, Settings }

fn main() {
  start = Clock.monotonic()
  settings = Settings { lowest: 0, highest: 3000, hard_limit: 300, long_wait: 1m }
  var pool = Pool<Text>.new(settings, start)

  pool.arrive("ann", 2900, start)

  // A real lobby passes Clock.monotonic(), and advances on a timer and after each arrival.
  for second in 1..=30 {
    now = start + 1s * second
    pool.arrive("player {second}", 1400 + second * 77 % 200, now)
    for pair in pool.advance(now).pairs {
      Console.print("{pair.first.id} plays {pair.second.id}, {pair.gap} apart")
    }
  }

  // A forecast says nothing until 20 parties have arrived.
  if pool.forecast_at(1500)?.mean_wait is some(wait) {
    Console.print("At 1500, expect to wait about {wait.seconds()}s")
  }

  if pool.give_up("ann", start + 30s) { Console.print("ann gave up") }
}
```
demo/main.stet runs a lobby through an evening, and prints the schedules as its crowd grows and thins.

### A ready check
When a match falls through, report the party that turned it down or never showed up. Its partner waits again as it was, so don't pass that one to `arrive`.

```stet
import local/widening { Pool, Settings }

fn main() {
  start = Clock.monotonic()
  settings = Settings { lowest: 0, highest: 3000, hard_limit: 300, long_wait: 1m }
  var pool = Pool<Text>.new(settings, start)

  // Ann never wants to meet Bo, so she's paired with Cy.
  pool.block("ann", "bo", none, start)
  for id in ["ann", "bo", "cy"] { pool.arrive(id, 1500, start) }
  for pair in pool.advance(start).pairs {
    Console.print("{pair.first.id} and {pair.second.id}, are you ready?")
  }

  // Cy doesn't answer. Ann is back at the front, so she gets Di before Bo can.
  if pool.decline("cy", start + 10s) is some(partner) { Console.print("{partner} waits again") }
  pool.arrive("di", 1500, start + 12s)
  for pair in pool.advance(start + 12s).pairs {
    Console.print("{pair.first.id} and {pair.second.id}, are you ready?")
  }
}
```
If neither party answers, `decline` one and then `withdraw` the other, before the next `advance`.

## Settings
| Setting | Meaning |
|-|-|
| `lowest`, `highest` | The scale. Keep it close to the positions that really occur, since the pool sees no detail within a region. Positions are whole numbers, so multiply a rating such as 25.37 by 100. |
| `hard_limit` | The widest gap that a pair may ever have. |
| `long_wait` | A wait this long is as bad as a match at the hard limit, and half of it is a quarter as bad. Whoever has waited this long or longer is *overdue*, and accepts any gap up to the hard limit. Raise it for closer matches, or lower it for quicker ones. |
| `walkout_cost` | A walkout is as bad as this many matches at the hard limit. It's 2 by default. |
| `regions` | How many equal parts of the scale get their own schedule. It's from 1 to 1,000, and 20 by default. |

## Calls
| Call | What it does |
|-|-|
| `arrive(id, position, now)` | Adds a party. It fails if the position is off the scale or the id is already waiting. |
| `reposition(id, position, now)` | Corrects a waiting party's position. It keeps its wait, its place and its blocks, and isn't counted or learned from again. Its tolerance rises at once to what the new position's schedule gives for its whole wait. If that's less than it has, it keeps what it has, since a tolerance never shrinks. It fails with `off_scale`, or else with `not_waiting`. |
| `advance(now)` | Revises schedules, widens tolerances and makes pairs. It returns the `pairs`, and the regions that were `revised`. No other call makes a pair. |
| `give_up(id, now)` | Reports a walkout. It returns false if the party isn't waiting, as when it has just been paired. A party that leaves at once, as by joining and canceling between two quick calls of `advance`, is learned from as if it had withdrawn. |
| `withdraw(id, now)` | The same, for a party that leaves for another reason, so it isn't taken for impatience. |
| `decline(id, now)` | Reports that a matched party turned its match down or never showed up, and returns its partner's id. The party counts as departed. The partner waits again with its original wait and place, and the tolerance that the pair reported, and the two are blocked for one long wait. It returns none unless the pair is less than a long wait old, hasn't been declined, and neither of its ids has arrived again. |
| `block(a, b, span, now)` | Keeps two ids apart for a span from the pool's time, or for good if that's none, whether or not they're waiting. If they're already blocked, the later end stands. It doesn't undo a pair. It fails with `same_id`, or else with `span_not_positive`. |
| `unblock(a, b, now)`, `is_blocked(a, b)` | Ends a block, or returns false if none is in force by then. Says whether one is in force at the pool's time. |
| `forecast(id)`, `forecast_at(position)` | For a waiting party or a newcomer: the `mean_wait` and the `nine_in_ten` wait if it stays, and its `match_chance` with ordinary patience. All three are none until 20 parties have arrived. From then on the chance is always given, and both waits are none if the pool knows of nobody in reach of that position, or if the wait is too long to tell, with a mean of over 100 long waits. Beside a crowd that's too choosy to accept the gap, it's about the long wait. |
| `regions` | Each region's bounds and present `schedule`, which has `steps` and `tolerance_after(wait)`. |
| `tolerance(id)`, `position(id)` | A waiting party's present tolerance, and its position. |
| `arrival_rate(position)`, `share_lasting(wait)` | What it has learned: arrivals a second in that region, and the share of parties that would wait that long. |
| `counts()` | How many parties have `arrived`, and how many are `waiting`, `matched` and `departed`. |

`advance` first pairs the parties who accept each other. Then each overdue party that's left, earliest arrival first, takes the nearest party that's left within the hard limit, and the earliest of any that are equally near. That partner's tolerance is raised to just the gap, and the pair reports it so. These pairs come last in `pairs`, with the overdue party as `first`. In both kinds of pair, a party passes over anyone that it's blocked from, and takes the next best or waits on.

A pool is a plain value that reads no clock and uses no ports. If several tasks use one, keep it in a shared type.

`forecast(id)` first looks for a *partner at hand*. That's another waiting party that isn't blocked from this one, where either their gap is within both tolerances, or one of them is overdue and it's within the hard limit. Each tolerance is taken as the greater of what the party has and what its schedule now gives. With a partner at hand, both waits are 0 s and the chance is 1. Any other party is forecast as having looked and found nobody, from the learned rates without its own arrival. `forecast_at` speaks of a typical newcomer, from the learned rates alone.

The rates are still rough just after the 20th arrival. Forecasts from them assume that `advance` is called often, and that arrivals come steadily and are spread evenly within a region. When a whole crowd had one rating, it waited 0.5 s on average, where `forecast` said 3 s and `forecast_at` 5 s.

## Limits
- **Regions are equal parts of the scale,** and don't follow the crowd. Arrivals are taken to be even within each. With ratings up to 3,000 on a scale that was set to a million, the mean gap was 141 and not 31, and a wait of 1 s was forecast as 25 s.
- **Waves aren't learned.** Each is taken for a lasting rush, however regular they are. 300 arrivals at once, every five minutes, read as 17 a second until the silence after them is noticed.
- **Forecasts allow for blocks only in finding a partner at hand.** A party that's blocked from much of the crowd near it will wait longer than it's told, and may never be matched.
- **A partner at hand isn't a promise.** Someone else may take that partner first, it may leave, or the next `advance` may tighten a schedule before it widens anyone.
- **`forecast_at` doesn't see arrivals since the last revision,** or who is waiting. Where a crowd has only just come, it may give no chance at all.
- **A wait that's none doesn't always mean that nobody will come.** It may only be too long to tell, so look at the chance too.
- **The whole pool shares one patience.** Up to ten walkouts aren't taken for impatience, so long as they're no more than one party in a hundred. More than that can widen everyone's gaps for hours, even if they all come from one client that keeps retrying, so report a retry with `withdraw`.

## How well it does
trial/main.stet plays simulated crowds through the pool, and through 40 fixed schedules, of which it picks the best for each crowd with hindsight. It takes a few minutes. These are mean costs of a visit, from its gap, wait and any walkout, where a match at the hard limit costs 100. The planner was tuned on these crowds, and hasn't been tried on real ones.

| Crowd | Arrivals a second | This package | Best fixed schedule | Start at 25, add 5 a second |
|-|-|-:|-:|-:|
| Very thin | 0.03 | 160.7 | 160.8 | 201.4 |
| Thin | 0.2 | 63.0 | 63.6 | 84.0 |
| Steady | 2 | 16.1 | 17.4 | 17.5 |
| Impatient | 2 | 39.5 | 40.7 | 72.3 |
| Patient | 2 | 12.9 | 14.8 | 14.8 |
| Busy | 30 | 2.9 | 3.1 | 5.1 |
| Changing | 0.1 to 10 | 11.6 | 12.6 | 13.3 |

In steady crowds, the mean waits that `forecast` gave on arrival were from 2% too short to 18% too long. Of the parties with no partner at hand, 88% to 95% were matched within `nine_in_ten`. For `forecast_at`, those figures were 3% too short to 14% too long, and 89% to 93% of all parties. The chances from both were within 4 points. At a crowd's sharp edge, `forecast` was up to 20% too long, and `forecast_at` up to 50%. Beside a crowd both were within about 10%, but up to 30% too short where only a sliver of it was in reach.

A million arrivals take about a second, a correction about 0.1 microseconds even with a million waiting, and a forecast about 5 microseconds. `forecast(id)` also looks through those who are waiting, which takes about 2 ms for a million. Each `advance` looks at everyone who's waiting, for about half a microsecond each, overdue or not, so with many thousands waiting, call it only on a timer. A revision takes about a millisecond with 20 regions. With 1,000 that are all in reach of each other, it takes up to 0.3 s, and the pool about 80 MB.

A block costs `advance` nothing until a party has to pass over it. With 20,000 waiting and a million blocks, a call took 3 ms, as it does with none, and up to 19 ms when everyone was blocked from their 20 nearest. A million blocks take about 100 MB with Int ids. Those that are over are dropped as new ones come, so at most twice as many are kept as were ever in force at once. `advance` drops a pair by the time that it's two long waits old.

## What's proved
These hold whatever the pool has learned. Two parties are *in reach* if their gap is within the hard limit and they aren't blocked from each other. They *accept each other* if the gap is also within both of their tolerances.
- **Time.** The pool's time is the latest that it has been given by a call that it didn't refuse. Every wait and span below is measured by it.
- **Pairs.** A pair is two different parties who were waiting, and its gap is within both of their tolerances and the hard limit. It reports each one's true position, tolerance and wait. `first` has waited at least as long as `second`.
- **Who gets whom.** After `advance`, no two waiting parties accept each other. Among those who do, the earliest arrival chooses first. It takes its nearest such partner, and the earliest of any that are equally near.
- **Overdue parties.** After `advance`, no overdue party is left waiting with another in reach. Overdue parties choose from those that the rule above leaves, in the same way, but can take anyone in reach.
- **Tolerances.** A tolerance starts at 0, never shrinks, and never passes the hard limit. `advance` and a correction raise it to just what the party's region's schedule then gives, unless it already has more. The one exception is the partner that an overdue party takes, whose tolerance is raised to just the gap. After `advance`, every overdue party is at the hard limit.
- **Schedules.** There are at most 1,000 regions, and they cover the scale with no gap or overlap. Each schedule starts at 0s, widens as a wait goes on, and reaches the hard limit by the long wait. Only `advance` replaces a schedule, and the new one may be tighter. `revised` has the regions whose schedules changed, and no others.
- **Blocks.** Two parties are never paired while a block between them is in force. A block is mutual, and only `block` and `decline` make one. It lasts for just its span, unless another block extends it or `unblock` ends it.
- **Declines.** Either party can decline a pair, but only once, while it's less than a long wait old and neither id has arrived again. The partner waits again with its old position, time of arrival and place, and the tolerance that the pair reported. The party that declined is gone, and the two are blocked for a long wait. The call changes no other party, and no learned rate or patience.
- **Corrections.** A corrected party waits at its new position, with its old time of arrival, place and blocks. No other call moves a waiting party, so pairs are judged on its latest position, and report that. The call changes no count, schedule or other party, and no learned rate or patience.
- **Counts.** Arrivals always equal waiting plus matched plus departed, and each call moves the counts by just what it reports. After `advance`, each party that was waiting either still is, or is in exactly one of the pairs returned.
- **Refusals.** An arrival is refused only if it's off the scale or already waiting. A block is refused only for the same ids, or a span that isn't above zero. A correction is refused only if it's off the scale, or its party isn't waiting. A call that fails changes nothing, and nor does a `give_up`, `withdraw`, `unblock` or `decline` that returns false or none.
- **Forecasts.** There's one for each waiting party and each position on the scale, and for no others. It says nothing until 20 parties have arrived, and always gives a chance from then on. From then on too, a party with a partner at hand is told 0 s, 0 s and a chance of 1. No forecast gives a mean wait of over 100 long waits, or a `nine_in_ten` without a mean.
- **No panics.** `Pool.new` and every call on a pool come to an end, for any arguments. Neither they nor the library code that they call can panic, except in the one step of `arrive` that's named below.

### Where the proofs stop
- They don't say that a schedule is a good one, or that a forecast's figures are right. A pool that always gave the hard limit at once would satisfy them.
- They don't promise anyone a match. An overdue party waits on for as long as those in its reach pair off with each other, as when they always arrive in twos.
- They're checked for ids that are an Int, a Text or a sample record, which proved.stet names. The code is the same for other ids, but hasn't been proved for them.
- The step of `arrive` that adds and counts the party is left out of "No panics", because its count overflows after 2^63 arrivals. `stet add` also mentions two more guards, a call of `panic` and a loop, because it doesn't use the claims that rule those out.
- They don't cover running out of memory or time.

## What's only tested
- All of the learning and planning, and the forecasts that come from them, by examples and simulated crowds. That includes when schedules are revised, that `walkout_cost` has its effect, and forecasts at single positions in a crowd and beside it, where they allow for being overdue.
- That a few walkouts, or any number of instant ones, leave the others' matches as they were, and that real impatience is still learned.
- That a party with no partner at hand isn't told 0 s, that its own arrival is left out of its forecast, and that waits within 100 long waits are given.
- That the learners are told of each arrival and wait, and that a forecast uses the party's latest position and its own wait and tolerance. Examples and generated series of calls check those, with late times too.
- That no stretch of a put-back party's wait is learned twice.
- That blocks which are over, and pairs too old to decline, are dropped.
- Which settings are refused, including more than 1,000 regions on a narrow scale, and that regions are nearly equal in width.
- Speed, which test/large.stet and test/forecasts.stet print for up to a million arrivals. No test fails if it drops a little, but test/orders.stet fails if one of its orders of arrival makes pairing ten times slower, and test/overdue.stet if 20,000 overdue parties make `advance` five times slower. test/blocks.stet fails if a million blocks make it five times slower, or twenty times where each party is blocked from its 20 nearest. test/corrections.stet fails if a correction is five times slower with a million waiting than with a thousand.
