# Notes

## Open questions
SPEC.md leaves these open. Each has the answer that the package gives today.
- **May a path go above its "peak to touch"?** No. The peak is the path's highest position: the path lands on it at least once, which may be at the start, and never passes it.
- **What is a lead change?** The position is a score difference, so one side leads above 0 and the other below. The lead changes when a side goes ahead and the other side was the last to lead. A tie changes nothing, and nor does the first lead of a game that starts level.
- **When has a walk "died out", if it only lacks lead changes or its peak?** At the last step, since nothing is owed until then. A walk dies at the step where it breaks a rule, and not at an earlier one from which that was bound to happen.
- **Is a seeded generator exact enough?** Yes, it's taken to be. `draw`'s generator has 2^256 states, so where more paths than that qualify, as with 257 tosses of a coin, some can never be drawn. Rule 3 then holds only for `path_for` with a uniform ticket of the caller's. The alternative is a second `draw` that uses the system's randomness, and can't be repeated.
- **Should a step that could overflow be refused, even if a limit would stop it?** Yes. Ten steps of -1, 1 or 2^62, between 0 and 5, are `BadRules`, though paths exist. The alternative is to refuse only when a walk that has broken no rule leaves the range of an Int.
- **Should rules that are too costly be refused?** No. Every reachable position is counted, as SPEC.md says, and running out of memory stops the caller's program. It takes 1 GB to find the one way that 4,000 tosses of a coin end at 4,000, and as much to find that 800 can't have 800 lead changes. The alternatives are a limit that the caller sets, with a failure of its own, and skipping positions that can't finish.

## Rules that must always hold
1. Every path that I'm given starts where I said, has the length that I asked for, and uses only my steps.
2. Every path that I'm given meets every limit and checkpoint, ends where required, and has the lead changes and the peak that I asked for.
3. A path's chance of being drawn is exactly proportional to the product of its step weights. No path that qualifies is left out.
4. The chance that I'm told is exactly the chance that an unconstrained walk would have qualified.
5. I'm told that there's no path only when there is none, and the step that's named is the first at which all possibilities have died out.
6. Any rules get an answer, as long as their counts fit in memory: paths, `DiedOut`, or a `BadRules` that names a fault which they really have. They never get a panic.

## Other rules
- The limits, the peak and any checkpoint at step 0 apply to the start. If it breaks one, the walks die out at step 0.
- A start that isn't 0 is a lead, so leaving that side is a lead change. So is a step that jumps over 0.
- A step of weight 0 is never taken. The weights of a size that's listed twice add up.
- A length of 0 gives the path that's just the start.
- Checkpoints may come in any order, and several at one step all apply.
- Limits that cross, and a `:between` whose ends are reversed, aren't bad rules. They're impossible ones, and give `DiedOut`.
- These are `BadRules`: a length that's negative or too long for a list, a negative weight, no step with any weight, a moving limit of the wrong size, a checkpoint outside the walk, a negative number of lead changes, and a step that would leave the range of an Int if it were taken every time, even where a limit would have stopped it.
- Tickets go to the steps in the order that they're listed, so the same rules and seed give the same paths.
