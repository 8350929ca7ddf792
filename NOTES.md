# Notes

## Open questions
There are none.

## Rules that must always hold
1. Every path that I'm given starts where I said and has the length that I asked for. Each of its moves is one that the calendar allows at that very step.
2. Every path that I'm given meets every limit and checkpoint, ends where required, and has the lead changes and the peak that I asked for.
3. A path's chance of being drawn is exactly proportional to the product of its moves' weights, each at its own step. No path that qualifies is left out.
4. The chance that I'm told is exactly the chance that an unconstrained walk, on the same calendar, would have qualified.
5. I'm told that there's no path only when there is none, and the step that's named is the first at which all possibilities have died out. If I gave the positions so far, the possibilities are the walks that keep to them.
6. Any rules, with any calendar, get an answer, as long as their counts fit in memory: paths, `DiedOut`, or a `BadRules` that names a fault which they really have. They never get a panic, and nor does any list of positions so far. A step's different moves are among the counts that have to fit.
7. If I give the positions so far, the path that I get begins with exactly those positions.
8. Each way of finishing them is drawn with a chance that's exactly proportional to the product of its moves' weights. No way is left out.
9. If my positions can't be finished, I'm also told the step at which they were hopeless. A qualifying path begins with my positions before that step, and none does once it's included.

## Other rules
- The peak is the path's highest position: the path lands on it at least once, which may be at the start, and never passes it.
- The position is a score difference, so one side leads above 0 and the other below. The lead changes when a side goes ahead and the other side was the last to lead. A tie changes nothing, and nor does the first lead of a game that starts level.
- A walk dies at the step where it breaks a rule, and not at an earlier one from which that was bound to happen. One that only lacks lead changes or its peak dies at the last step.
- A seeded generator counts as exact enough for rules 3 and 8. Only a seed's low 64 bits count, so a fresh seed for each draw reaches at most 2^64 paths. Where more than that qualify, as for a coin's 65 steps, some never turn up that way. `path_for`, with a uniform ticket of the caller's, reaches them all.
- A size that could overflow is refused, even if a limit would stop it. Ten steps of -1, 1 or 2^62, between 0 and 5, are `BadRules`, though paths exist.
- No rules are refused for their cost. Every reachable position is counted unless it's plainly too high or too low, and running out of memory stops the caller's program.
- The limits, the peak and any checkpoint at step 0 apply to the start. If it breaks one, the walks die out at step 0.
- A start that isn't 0 is a lead, so leaving that side is a lead change. So is a step that jumps over 0.
- A size of weight 0 is never used. That goes for a period's sizes too.
- A length of 0 gives the path that's just the start.
- A chance that's very near 1 may have a logarithm of 0, as a certainty does. Only the fraction tells them apart.
- Checkpoints may come in any order, and several at one step all apply.
- Limits that cross, and a `:between` whose ends are reversed, aren't bad rules. They're impossible ones, and give `DiedOut`.
- These are `BadRules`: a length that's negative or too long for a list, a negative weight, no step with any weight, a moving limit of the wrong size, a checkpoint outside the walk, a negative number of lead changes, and a usual size that would leave the range of an Int if it were taken every time.
- A step's moves are the usual sizes, changed by each period that covers it, in the order listed. One kind replaces the moves so far, and the other adds one of its sizes to each, multiplying the weights. The other rules see only the position after the whole move.
- A calendar that breaks README's cautious rule for overflow is refused, even if no walk would really overflow.
- A period is bad, even if it covers no step of the walk, if it has a first step or a stride below 1, a last step before its first, a negative weight, or no size with any weight. The fault names the period by its index from 0. The usual sizes are checked even if periods replace them at every step.
- Tickets go to the sizes in the order that they're first listed with some weight, so the same rules and seed give the same paths. Under a period on top, the moves are in the order that their sums first turn up: its first size with each move so far, then its second, and so on.
- The positions so far begin at step 0, and the rest takes up where they leave off. The steps keep their numbers, and the lead changes and the peak that they already have count.
- From no positions, or the start alone, I get the path that `draw` gives from the same seed. From a finished path, I get it back.
- Positions that can't be finished give `DiedOut`, and leave my generator as it was. The step is 0 for a wrong start, and their own step for a move that the calendar doesn't allow or a rule that they break. If they're fine so far, it's the step where the last walk that goes on from them dies.
- More positions than a path has can't be finished either. Unless they broke a rule earlier, they die out at step `length + 1`.
- Going on from some positions takes about as long as a plain draw, and changes nothing in the sampler. Finding the step where they die out may take longer, but needs no new count.
