# Notes

## Open questions
SPEC.md leaves these open. Each has the answer that the package gives today.
- **May a path go above its "peak to touch"?** No. The peak is the path's highest position: the path lands on it at least once, which may be at the start, and never passes it.
- **What is a lead change?** The position is a score difference, so one side leads above 0 and the other below. The lead changes when a side goes ahead and the other side was the last to lead. A tie changes nothing, and nor does the first lead of a game that starts level.
- **When has a walk "died out", if it only lacks lead changes or its peak?** At the last step, since nothing is owed until then. A walk dies at the step where it breaks a rule, and not at an earlier one from which that was bound to happen.

## Rules that must always hold
1. Every path that I'm given starts where I said, has the length that I asked for, and uses only my steps.
2. Every path that I'm given meets every limit and checkpoint, ends where required, and has the lead changes and the peak that I asked for.
3. A path's chance of being drawn is exactly proportional to the product of its step weights. No path that qualifies is left out.
4. The chance that I'm told is exactly the chance that an unconstrained walk would have qualified.
5. I'm told that there's no path only when there is none, and the step that's named is the first at which all possibilities have died out.
