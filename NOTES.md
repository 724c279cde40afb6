# Notes

## Open questions
SPEC.md is a short brief, so these were decided here.
- **What makes a closer match "worth the delay"?** The brief gives no exchange rate, so the user sets one: how long a wait is as bad as a match at the hard limit, and how many such matches a walkout is as bad as.
- **Are positions whole numbers?** They are here, so that gaps are exact. A user with fractions scales them.
- **Is patience learned for each region?** No. Walkouts are scarce, so the whole pool shares one estimate.

## Rules that must always hold
1. Nobody is paired across a gap that's wider than their own present tolerance, or their partner's.
2. While I wait, my tolerance never shrinks, even if my region's schedule tightens.
3. My tolerance never passes the hard limit.
4. Every arrival is counted exactly once, as waiting, matched or departed. Nobody is lost, paired twice, paired with themselves or paired after leaving.
5. Two parties who accept each other aren't both left waiting.
6. A call that's refused changes nothing.
