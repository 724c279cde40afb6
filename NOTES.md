# Notes

## Open questions
None.

## Rules that must always hold
1. Nobody is paired across a gap that's wider than their own present tolerance, or their partner's.
2. While I wait, my tolerance never shrinks, even if my region's schedule tightens or I'm corrected into a region with a tighter one.
3. My tolerance never passes the hard limit.
4. Every arrival is counted exactly once, as waiting, matched or departed. Nobody is lost, paired with themselves or paired after leaving. Nobody is paired again unless their last partner declined.
5. After `advance`, two parties who accept each other are both left waiting only if they're blocked from each other.
6. A call that's refused changes nothing.
7. The pool's time never goes back, so no wait is negative.
8. Nobody is made to hold out beyond the long wait for a gap that's within the hard limit.
9. After `advance`, no overdue party, which is one that has waited the long wait or longer, is left waiting while another waiting party that it isn't blocked from is within the hard limit of it.
10. Nobody's tolerance is raised beyond their schedule, except to pair them with an overdue party in that same `advance`.
11. Two parties are never paired while a block between them is in force, however long either has waited.
12. A party that's put back loses none of its wait, its place in the order of arrival or its tolerance, even a raised one.
13. No stretch of a wait is learned from twice, and a decline is learned from neither as an arrival nor as a walkout.
14. Memory doesn't grow with blocks that are over, or with pairs too old to decline.
15. A corrected party loses none of its wait, its place in the order of arrival or its blocks, and is still counted exactly once.
16. Every pair is judged on, and reports, the latest position of each of its parties.
17. A correction is learned from neither as an arrival nor as a walkout. The party's arrival still counts toward the region where it arrived.
18. From the 20th arrival on, a party with a partner at hand is told so.
19. A party's own arrival is no ground for its own forecast, even after a correction.
20. No forecast gives a mean wait of over 100 long waits.

## Other rules that a user would notice
- Among parties who accept each other, the one that arrived first chooses first. It takes the nearest partner who accepts it and isn't blocked from it, and of equally near ones, the one that arrived first.
- A gap that equals a tolerance is within it.
- A party's tolerance is 0 until the first `advance` after it arrives, or until it's corrected if that's sooner. If its schedule then tightens, it keeps what it has.
- An id can be used again once its party has been matched or has left, and that's a new arrival.
- `unblock` also ends the block that a decline made.
- A `block` that an existing one outlasts isn't refused, so it still moves the pool's time.
- A pair can still be declined after its two parties have been blocked from each other.
- The time from a pair to its decline is part of the partner's wait, but teaches nothing about patience, since nobody can give up during it.
- A correction to the position that a party already has isn't refused, so it still moves the pool's time and brings the tolerance up to the schedule.
- A party with no partner at hand is forecast as having looked and found nobody, even if it has just arrived, been corrected or been put back. That's at the greater of its tolerance and what its schedule gives at the pool's time.
- Only a party's present arrival is left out of its own forecast. Earlier ones with the same id count like anyone else's.
- The pool never drops a party by itself, however long it waits.
- A time that's earlier than one the pool has seen counts as that latest time.
- Schedules are revised 20 times in a long wait, and sooner in a surge. A new pool expects nobody, so its schedules start at the hard limit, and the first arrivals revise them.
- The whole pool shares one estimate of patience, since walkouts are scarce.
- Walkouts after some length of wait show impatience only once those that came that late or later are more than ten, or more than one in a hundred of the parties remembered. They then count in part, and more fully as they add up.
- A party that leaves at once is learned from as if it had withdrawn, so chances and `share_lasting` are for those who stay longer. That's within 0.1 s of arriving, or within 3 s if no `advance` has been called since. It's also within 0.1 s of being put back, unless a revision came between. These times shrink in proportion where `long_wait` is under a minute.
- Arrivals are forgotten over about 15 long waits, or sooner in a busy region or after a sudden change. Patience is forgotten over about 120. With nothing to go on, parties are taken to last one long wait on average.
- A silence of over a quarter of the long wait, where a steady crowd would hardly have had one, shows that a region's crowd has gone. That holds whether or not `advance` was called during it.
- The 20 arrivals that forecasts wait for are those in `counts()`, so they include parties who have left, and not arrivals that were refused.
- A region's schedule is the one that suits its middle, but a forecast is for the party's own position.
- A scale with fewer positions than `regions` gets one region for each position. More than 1,000 regions are refused whatever the scale.
- Positions are within 10^18 of 0, and `long_wait` is from a millisecond to 1,000 years. Settings outside what the arithmetic can hold are refused.
