# Notes

## Open questions
- **What is "moved"?** Here it's a spot that ran in full, but outside its purchased hours. One that an overrun delayed within those hours is whole.
- **Is a spot that never ran owed?** The spec names only those that were clipped or fell outside their hours. Here it's owed too, once its hours are over.
- **Does a commercial count if its stop was never reported?** The machine may have died partway, so here it's clipped until the stop arrives.

## Rules that must always hold
1. One airing satisfies at most one booked spot, whichever report or period is asked for.
2. Anything played by a machine that was off the air counts for nothing.
3. A spot is whole only if viewers saw every frame of it, within its purchased hours. One frame short is clipped.
4. A spot that was clipped, fell outside its purchased hours or never ran is listed as owed, and a whole one isn't.
5. Every booked spot is counted exactly once in its advertiser's totals.
6. An advertiser sees only their own spots and totals.
7. What a machine reported is never lost or changed, and sending it late, twice or out of order makes no difference.
