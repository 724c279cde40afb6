# Notes

## Rules that must always hold
1. Every pair is judged on, and reports, the latest position of each of its parties. Its gap is within both of their present tolerances.
2. A party loses none of its wait, its place in the order of arrival, its blocks or its tolerance, even a raised one. That holds when its schedule tightens, when it's corrected and when it's put back.
3. A tolerance never passes the hard limit. Nor is it raised beyond the party's schedule, except to pair it with an overdue party in that same `advance`.
4. Every arrival is counted exactly once, as waiting, matched or departed, even after a correction. Nobody is lost, paired with themselves or paired after leaving. Nobody is paired again unless their last partner declined.
5. Nobody is made to hold out beyond the long wait for a gap that's within the hard limit. A party that has waited that long or longer is overdue.
6. After `advance`, two parties who aren't blocked from each other are never both left waiting if they accept each other, or if one is overdue and their gap is within the hard limit.
7. Two parties are never paired while a block between them is in force, however long either has waited.
8. A call that's refused changes nothing.
9. The pool's time never goes back, so no wait is negative.
10. No stretch of a wait is learned from twice. Neither a decline nor a correction is learned from, as an arrival or as a walkout, so an arrival always counts toward the region where it arrived.
11. Memory doesn't grow with blocks that are over, or with pairs too old to decline.
12. From the 20th arrival on, a party with a partner at hand is told so.
13. A party's own arrival is no ground for its own forecast, even after a correction.
14. No forecast gives a mean wait of over 100 long waits.

## Other rules that a user would notice
- A gap that equals a tolerance is within it.
- An id can be used again once its party has been matched or has left, and that's a new arrival.
- A call that has nothing to change isn't refused for that, so it still moves the pool's time. That goes for a `block` that an existing one outlasts, and for a correction to the same position, which also brings the tolerance up to the schedule.
- A pair can still be declined after its two parties have been blocked from each other.
- The time from a pair to its decline is part of the partner's wait, but teaches nothing about patience, since nobody can give up during it.
- The pool never drops a party by itself, however long it waits.
- Schedules are revised 20 times in a long wait, and sooner in a surge. A new pool expects nobody, so its schedules start at the hard limit, and the first arrivals revise them.
- Walkouts after some length of wait show impatience only once those that came that late or later are more than ten, or more than one in a hundred of the parties remembered. They then count in part, and more fully as they add up.
- Leaving at once means within 0.1 s of arriving, or within 3 s if no `advance` has been called since. It also means within 0.1 s of being put back, unless a revision came between. These times shrink in proportion where `long_wait` is under a minute. Chances and `share_lasting` are for those who stay longer.
- Arrivals are forgotten over about 15 long waits, or sooner in a busy region or after a sudden change. Patience is forgotten over about 120. With nothing to go on, parties are taken to last one long wait on average.
- A silence of over a quarter of the long wait, where a steady crowd would hardly have had one, shows that a region's crowd has gone. That holds whether or not `advance` was called during it.
- The 20 arrivals that forecasts wait for are those in `counts()`, so they include parties who have left, and not arrivals that were refused.
- A party that has just arrived, been corrected or been put back is also forecast as having looked. That's at the greater of its tolerance and what its schedule gives at the pool's time.
- A region's schedule is the one that suits its middle, but a forecast is for the party's own position.
- A scale with fewer positions than `regions` gets one region for each position.
- Positions are within 10^18 of 0, and `long_wait` is from a millisecond to 1,000 years. Settings outside what the arithmetic can hold are refused.
