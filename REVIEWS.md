# Reviews

## 2027-01-09, of fcb21fd
Two bugs, both in what the pool learns and forecasts. I found none in pairing, tolerances, counts, blocks, declines or corrections.

Unless a case says otherwise, it has a new pool that starts at 0s, with `lowest` 0, `highest` 3000, `hard_limit` 300 and `long_wait` 1m.

### Bugs
**1. A few instant walkouts make the pool believe that everyone leaves at once.** It takes a lobby that handles its queued events once a second, where some parties join and cancel within one batch.
- **Input.** At each second from 1s to 600s, 20 parties arrive, with ids that count up from 1, each at `1400 + id * 77 % 200`. Each whose id is a multiple of 10 calls `give_up` just after it arrives. Then `advance` is called. All of a second's calls have the same time, and nobody else ever gives up.
- **Right answer.** A `match_chance` of about 0.9 at 1500, since 10,800 of the 12,000 are matched, by the pool's own `counts()`. Only one in ten ever leaves, so `share_lasting(1s)` should be near 0.9 too, and so thick a crowd should hold out for close matches.
- **What it did.** `forecast_at(1500)` gives a chance of 0.007, and `share_lasting(1s)` is 0.0000. The region's schedule is at the hard limit from 0s, and the mean gap is 11.5. With `withdraw` in place of `give_up`, the schedule starts at 3 and the mean gap is 1.1.
- **Variations.** With 10 microseconds between calls, the chance is 0.046. With 100 arrivals a second and one in 50 leaving, all at the same time, 98% are matched and the chance is 0.032. Ordinary random crowds show a milder form when times are rounded down to the second: at 300 a second with a mean patience of 10 s, the mean gap goes from 8.4 to 15.2.

**2. A party with nobody in reach is promised a match, on the strength of its own arrival.**
- **Input.** At 0s, 20 parties arrive at 1500, and `advance` pairs them all. At 3s, Ann arrives at 2900, and `advance` is called. She's the only party waiting, and nobody else has ever come within 1,400 of her.
- **Right answer.** No waits and a chance of 0, which is what `forecast_at(2900)` gave just before she arrived. README.md says that a wait is none if the pool knows of nobody in reach, and she can't be her own partner.
- **What it did.** `forecast("ann")` gives 4.6 s and a 93% chance. Those are the very figures that the ticket "Stop stranding outsiders, and stop forecasting from nothing" called a harm, and a busy lobby passes 20 arrivals within seconds of a restart.
- **Variations.** README.md warns that forecasts are rough just after the 20th arrival, but this lasts. Beside one arrival a second at 1400 to 1599, Ann is told 115 s and 36% if she comes after 2 minutes, and 885 s and 7% after an hour. In README.md's first example, she would be told 30 s and 67% just before she gives up.

### For the owner to decide
These follow the written rules, or are gaps that README.md or NOTES.md names, but could hurt a user.
- **A crowd that comes in twos still strands an outsider.** On levels 1 to 10 with a hard limit of 2, two parties arrive at 9 each second, and then `advance` is called. A party at 10 is still waiting an hour later, since the two always take each other first. It's then told 0.5 s and 99.96%.
- **A party that has left can be put back and paired.** A and B are paired. B quits, so `give_up(B)` returns false. `decline(A)` puts B back, `decline(B)` returns none, and B is paired with the next arrival. Only `withdraw(B)` after the decline prevents that, and README.md mentions it only for when neither party answers.
- **A party that queues again at once costs its partner its place.** A and B are paired, and A arrives again before the lobby reports it. `decline(A)` then returns none, and B stays counted as matched.
- **A mistaken correction leaves a party at the hard limit** (the open question in NOTES.md). In a crowd whose schedule starts at 5, A is corrected from 1500 to 150 and straight back. Its tolerance stays 300, and it's paired at once across a gap of 290.
- **More regions make the pool much slower to notice a change,** and README.md doesn't say so. A crowd of 10 a second, spread over the scale, comes after a quiet half hour. A minute later it's read as 9.4 a second with 20 regions, and 0.75 with 100. Ten minutes after such a crowd has gone, 1,000 regions still read 4.8 a second, and forecast 5 s.
- **A very long `long_wait` makes a new pool underrate its crowd.** With 24h, one arrival a second reads as 0.07 after ten minutes. Over a first hour at 2 a second, the mean gap was 59, against 37 with 10m, though README.md says to raise it for closer matches.
- **Patience beyond four long waits is blurred.** When every party gives up at exactly 10 minutes, `share_lasting(9m)` is 0.44, and `share_lasting(15m)` is 0.16.
- **One time that's far ahead freezes the pool.** After one `advance` a day ahead, an hour of true times widened nobody, and a 10 s block was still in force.
- **Forecasts don't allow for blocks or a slow timer.** A party that's blocked from its whole crowd is told 0.1 s and 99.9% after waiting 5 minutes. At 300 arrivals a second with `advance` only once a second, parties are told 0.12 s and wait 0.6 s.
- **Waves and a scale that's too wide** do as README.md says. The owner has already settled both.

### What else I tried
- Both README.md examples, through `stet add`, and the demo.
- About 70 simulated crowds with known rates and patience, changing one thing at a time: each setting, the units of the scale, the timer and the clock's grain. Apart from the above, rates, patience and chances were close to the truth.
- 1,500 random series of 300 calls, with extreme settings, month-long silences and odd Text ids. Nothing panicked, and no chance, rate or share was out of range.
- Speed, with 400,000 parties tied, sorted, reversed, corrected and declined, with Int ids that share their low bits, with short blocks after a million had ended, and with 1,000 regions on the widest scale. Nothing was slower than README.md leads one to expect.

## 2027-01-09, second review, of 2ce357e
Two more bugs, again in learning and forecasts. The code is the same as above, so those two bugs still stand. Cases use the same settings.

### Bugs
**1. One walkout, by a party with nobody in reach, can double everyone else's gaps for hours.** Unlike the first bug above, it needs no batch and no instant walkout.
- **Input.** At each second s from 1 to 36,000, party s arrives at `1400 + s * 77 % 200`, and then `advance` is called. One more party arrives at 2900 at 3600s, and calls `give_up` at 3610s. Nobody else ever gives up.
- **Right answer.** Nearly what the pool gives if that party withdraws: a mean gap of 15.8 in each later hour, and a `share_lasting(30s)` of 0.69. One party in 3,600 has left, and the crowd that it never met is unchanged. NOTES.md shares patience across the pool because walkouts are scarce, and that can't mean that one of them decides it.
- **What it did.** By 3720s, `share_lasting(30s)` has gone from 0.68 to 0.008, and the chance in `forecast_at(1850)` from 0.41 to 0.02. The crowd's tolerance after 10 s has gone from 55 to 215. The mean gap is 33.1 in the next hour, over 26 in each of the five after that, and back at 15.8 only in the eighth.
- **Variations.** If that one party gives up and arrives again every 10 s for an hour, as a client with a timeout would, the mean gap is 41. It's still 40 six hours after the party has gone, and 27 after seventeen, though NOTES.md has patience forgotten over about two hours. Crowds that arrive at random suffer less in their gaps. At one a second from 1200 to 1799, that hour of retries takes the mean gap from 18 to 33. At 30 a second from 1400 to 1599, a single walkout after 20 s, among 162,525 arrivals, adds only 6% to the gap, but an hour later the chance at 1850 is 0.009 and not 0.46.

**2. After a few quiet hours, the forecast wait is years or centuries.**
- **Input.** The same crowd comes from 1s to 3600s, with no extra party. Then nobody arrives, and `advance` is still called each second. Four hours later, call `forecast_at(1500)`.
- **Right answer.** A wait of hours, since that's how long the pool has gone without an arrival, or else none, if it has forgotten the crowd. A pool that has seen 3,600 arrivals there in five hours has no ground for more. The ticket "Stop stranding outsiders, and stop forecasting from nothing" already counted "years" as a wrong answer.
- **What it did.** `mean_wait` is 124 years, and `nine_in_ten` is 285 years. The mean is 15 days after two quiet hours, 2.3 years after three and 6,770 years after five, and is none after five and a half. A lobby that's empty overnight would show these, as README.md's first example prints the figure as it comes.
- **Variations.** It happens in a steady crowd too. With positions and arrivals like those of README.md's "Very thin" crowd, someone came within reach of 2900 every 87 minutes on average. Over 36 hours, `forecast_at(2900)` was above a day for 33% of the time, and above a year for 9%. `forecast(id)` does the same to a party that waits alone: 200 minutes in, with one arrival every four hours, it's told 17.6 years.

### For the owner to decide
These follow the written rules, or are gaps that README.md or NOTES.md names, but could hurt a user.
- **A crowd is told that it has no chance until the next revision.** In a new pool that advances once a second, 500 parties arrive at 1500 before the tick. The last is told no wait and a chance of 0, and the tick pairs all 500. With a `long_wait` of 1h and a crowd elsewhere, a new crowd at 2700 to 2999 had made 25 pairs in 100 s, and `forecast_at(2850)` still gave a chance of 0.
- **A shared starting rating misleads its neighbors.** At 5 arrivals a second, of which four in five are at exactly 1500, parties at 1560 to 1649 are told 2 s and wait 22 s. Only 29% are matched within `nine_in_ten`.
- **Arriving at a placeholder rating defeats the learning.** At 10 a second, if each party arrives at 1500 and is corrected at once to its true rating, the mean gap is 121, against 9 without the placeholder. `forecast_at(1000)` gives a chance of 0, though many of them are really near there.
- **A correction is refused during a ready check.** A and B are paired at 1500, and B's correction to 2500 fails with `not_waiting`. When A declines, B is put back at 1500 and paired there. The caller has to know to send the correction again.
- **A late decline undoes the wrong pair.** Neither A nor B answers. `decline(A)` puts B back, `advance` pairs B with C, and then the lobby's `decline(B)`, meant for the first pair, undoes B and C's pair and blocks them. README.md warns of the order, but a call has no way to name its pair.
- **A ready check can't be as long as `long_wait`.** With both at 15 s, a no-show's `decline` returns none, and its partner stays counted as matched. README.md suggests lowering `long_wait` for quicker matches, with no warning of this.
- **A huge `hard_limit`, meant as "no limit", makes matches nearly random,** since it also sets the price of waiting. In one crowd at 2 a second, the mean gap was 35 with a limit of 300, 94 with 3,000, and 513 with a million.
- **If a revision takes longer than a twentieth of `long_wait`, the pool hardly does anything else.** With 1,000 regions, a `long_wait` of 1s and the real clock, it took 50,443 arrivals in 5 s on a quiet machine, and 163 on a busy one, with an `advance` after each.

### What else I tried
- Forecasts for parties that had already waited from 0 to 200 s, against what became of them, in thin and busy crowds, on ten levels, with a hard limit of 0, and beside a crowd. Apart from the above and the scale's thin ends, they were close.
- Hour-long lobbies with ready checks, in which 15% of pairs were declined. Declines alone hardly changed the schedules. Partners who give up at the instant that they're put back do change them, much as in the first review's first bug.
- The package from another project, through `stet add`: ids that are a u64, a tuple, a list, an array, a variant or an optional, a negative scale, and a `walkout_cost` that's NaN or infinite. With 2,000 tasks sharing one pool and passing late times, each party was matched or left exactly once.
- Speed after 200 idle hours, after a million parties had drained away, and after a million blocks were over or unblocked. It was as README.md says.
