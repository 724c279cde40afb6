# Reviews

## 2027-01-09, of fcb21fd
Two bugs, both in what the pool learns and forecasts. I found none in pairing, tolerances, counts, blocks, declines or corrections.

Unless a case says otherwise, it has a new pool that starts at 0s, with `lowest` 0, `highest` 3000, `hard_limit` 300 and `long_wait` 1m.

### Bugs
**1. A few instant walkouts make the pool believe that everyone leaves at once.** It takes a lobby that handles its queued events once a second, where some parties join and cancel within one batch.
- **Input.** At each second from 1s to 600s, 20 parties arrive, with ids that count up from 1, each at `1400 + id * 77 % 200`. Each whose id is a multiple of 10 calls `give_up` just after it arrives. Then `advance` is called. All of a second's calls have the same time, and nobody else ever gives up.
- **Right answer.** A `match_chance` of about 0.9 at 1500, since 10,800 of the 12,000 are matched, by the pool's own `counts()`. Only one in ten ever leaves, so `share_lasting(1s)` should be near 0.9 too, and so thick a crowd should hold out for close matches.
- **What it did.** `forecast_at(1500)` gives a chance of 0.007, and `share_lasting(1s)` is 0.0000. The region's schedule is at the hard limit from 0s, and the mean gap is 11.5. With `withdraw` in place of `give_up`, the schedule starts at 3 and the mean gap is 1.1.
- **Variations.** With 10 microseconds between calls, the chance is 0.046. With 100 arrivals a second and one in 50 leaving, all at the same time, 98% are matched and the chance is 0.032. Ordinary random crowds show a milder form when times are rounded down to the second: at 300 a second with a mean patience of 10 s, the mean gap goes from 8.4 to 15.2.

**2. A party with nobody in reach is promised a match, on the strength of its own arrival.**
- **Input.** At 0s, 20 parties arrive at 1500, and `advance` pairs them all. At 3s, Ann arrives at 2900, and `advance` is called. She's the only party waiting, and nobody else has ever come within 1,400 of her.
- **Right answer.** No waits and a chance of 0, which is what `forecast_at(2900)` gave just before she arrived. README.md says that a wait is none if the pool knows of nobody in reach, and she can't be her own partner.
- **What it did.** `forecast("ann")` gives 4.6 s and a 93% chance. Those are the very figures that the ticket "Stop stranding outsiders, and stop forecasting from nothing" called a harm, and a busy lobby passes 20 arrivals within seconds of a restart.
- **Variations.** README.md warns that forecasts are rough just after the 20th arrival, but this lasts. Beside one arrival a second at 1400 to 1599, Ann is told 115 s and 36% if she comes after 2 minutes, and 885 s and 7% after an hour. In README.md's first example, she would be told 30 s and 67% just before she gives up.

### For the owner to decide
These follow the written rules, or are gaps that README.md or NOTES.md names, but could hurt a user.
- **A crowd that comes in twos still strands an outsider.** On levels 1 to 10 with a hard limit of 2, two parties arrive at 9 each second, and then `advance` is called. A party at 10 is still waiting an hour later, since the two always take each other first. It's then told 0.5 s and 99.96%.
- **A party that has left can be put back and paired.** A and B are paired. B quits, so `give_up(B)` returns false. `decline(A)` puts B back, `decline(B)` returns none, and B is paired with the next arrival. Only `withdraw(B)` after the decline prevents that, and README.md mentions it only for when neither party answers.
- **A party that queues again at once costs its partner its place.** A and B are paired, and A arrives again before the lobby reports it. `decline(A)` then returns none, and B stays counted as matched.
- **A mistaken correction leaves a party at the hard limit** (the open question in NOTES.md). In a crowd whose schedule starts at 5, A is corrected from 1500 to 150 and straight back. Its tolerance stays 300, and it's paired at once across a gap of 290.
- **More regions make the pool much slower to notice a change,** and README.md doesn't say so. A crowd of 10 a second, spread over the scale, comes after a quiet half hour. A minute later it's read as 9.4 a second with 20 regions, and 0.75 with 100. Ten minutes after such a crowd has gone, 1,000 regions still read 4.8 a second, and forecast 5 s.
- **A very long `long_wait` makes a new pool underrate its crowd.** With 24h, one arrival a second reads as 0.07 after ten minutes. Over a first hour at 2 a second, the mean gap was 59, against 37 with 10m, though README.md says to raise it for closer matches.
- **Patience beyond four long waits is blurred.** When every party gives up at exactly 10 minutes, `share_lasting(9m)` is 0.44, and `share_lasting(15m)` is 0.16.
- **One time that's far ahead freezes the pool.** After one `advance` a day ahead, an hour of true times widened nobody, and a 10 s block was still in force.
- **Forecasts don't allow for blocks or a slow timer.** A party that's blocked from its whole crowd is told 0.1 s and 99.9% after waiting 5 minutes. At 300 arrivals a second with `advance` only once a second, parties are told 0.12 s and wait 0.6 s.
- **Waves and a scale that's too wide** do as README.md says. The owner has already settled both.

### What else I tried
- Both README.md examples, through `stet add`, and the demo.
- About 70 simulated crowds with known rates and patience, changing one thing at a time: each setting, the units of the scale, the timer and the clock's grain. Apart from the above, rates, patience and chances were close to the truth.
- 1,500 random series of 300 calls, with extreme settings, month-long silences and odd Text ids. Nothing panicked, and no chance, rate or share was out of range.
- Speed, with 400,000 parties tied, sorted, reversed, corrected and declined, with Int ids that share their low bits, with short blocks after a million had ended, and with 1,000 regions on the widest scale. Nothing was slower than README.md leads one to expect.
