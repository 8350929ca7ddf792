# Notes

## Open questions
There are none.

## Rules that must always hold
1. Every path that I'm given starts where I said, has the length that I asked for, and begins with exactly the positions so far, if I gave any. Each of its moves is one that the calendar allows at that very step.
2. Every path that I'm given meets every limit and checkpoint, ends where required, and has the lead changes and the peak that I asked for.
3. A path's chance of being drawn, from the start or from the positions so far, is exactly proportional to the product of its moves' weights, each at its own step. No path that qualifies, and no way to finish, is left out. A seeded generator counts as exact enough.
4. The chance that I'm told is exactly the chance that an unconstrained walk, on the same calendar, would have qualified.
5. I'm told that there's no path only when there is none, and the step that's named is the first at which all possibilities have died out. If I gave the positions so far, the possibilities are the walks that keep to them, and I'm also told the step at which they were hopeless. A qualifying path begins with my positions before that step, and none does once it's included.
6. Any rules, with any calendar, get an answer, as long as their counts fit in memory: paths, `DiedOut`, or a `BadRules` that names a fault which they really have. They never get a panic, and nor does any list of positions so far. A step's different moves are among the counts that have to fit.

## Other rules
- For lead changes, the position is a score difference, so one side leads above 0 and the other below. The lead changes when a side goes ahead and the other side was the last to lead, even by a step that jumps over 0. A start that isn't 0 is a lead. A tie changes nothing, and nor does the first lead of a game that starts level.
- A walk dies at the step where it breaks a rule, and not at an earlier one from which that was bound to happen. One that only lacks lead changes or its peak dies at the last step.
- The limits, the peak and any checkpoint at step 0 apply to the start. It may be where the path touches its peak, and if it breaks one of them, the walks die out at step 0.
- A size of weight 0 is never used. That goes for a period's sizes too.
- A length of 0 gives the path that's just the start.
- Checkpoints may come in any order, and several at one step all apply.
- Limits that cross, and a `:between` whose ends are reversed, aren't bad rules. They're impossible ones, and give `DiedOut`.
- Tickets go to the sizes in the order that they're first listed with some weight, so the same rules and seed give the same paths. Under a period on top, the moves are in the order that their sums first turn up: its first size with each move so far, then its second, and so on.
- A chance that's very near 1 may have a logarithm of 0, as a certainty does. Only the fraction tells them apart.
