# Reviews

## 2027-01-09, at af5ec7c
**No bug was found.**

### What I tried
I called the package from outside programs that had added it with `stet add`, and compared it with my own models in Python.
- **40,000 small sets of rules,** against a model that lists every walk. They mixed calendars, moving limits, checkpoints, lead changes, peaks, bad rules, sizes listed twice, weights of 0 and numbers at the ends of an Int. Every refusal, step of dying out, total, chance and float agreed, and so did the holders of all the tickets in 9,539 of them.
- **126,000 lists of positions so far:** empty, finished, too long, with a wrong start or move, and fine but doomed. Every path was a way to finish, every step of dying out agreed, and a failure left the generator alone. For 764 lists, 2,000 draws each matched the exact weights.
- **690 walks of 20 to 1,089 steps,** with weights up to the largest Int, for what isn't proved: lowest terms, how a chance prints, and `to_float()` down to where it gives 0. All matched Python's fractions.
- **Seeds 0 to 19,999 on a walk of 600 steps,** from tasks that shared one sampler. The paths all differed, were those of a plain loop, and showed no bias at any step.
- **One argument changed at a time.** Scaling the sizes by up to 2^53 cost nothing, and scaling the weights by 10^15 took a year's count from 0.3 s to 0.8 s. A narrow walk of 4,000,000 steps, and one with 200,001 checkpoints, each took seconds or less.
- **README's three examples** print what they say, the demo runs, and a program that imports the package passes `stet release`.

### For the owner to decide
These are gaps that README.md, NOTES.md or the code's comments name. I tried each, and it could hurt a user.
1. **Positions that can't reach the end are still counted, and nothing limits the memory.** Take sizes 0 (weight 98), 1 and 5, a length of 3,650, and an end of exactly 10. That takes 12 s and 4.5 GB. With `upper: :fixed(10)`, which rules out no path, it takes 0.08 s. Memory grows with the cube of the length, so twice the length would stop most callers' programs. Should the package leave such positions out, or fail at a limit that the caller sets?
2. **Many periods on top take far longer than README's Cost suggests.** It speaks of their different moves, but the time also grows with how many periods make them.
   - Take a usual size of 0, a length of 365, and limits of 0 and 100. From each day on, add one more period on top, of 0 (weight 9), 1 and -1. No step has over 731 moves, but it takes 63 s.
   - Take a usual size of 0, a start of 5, a length of 52, limits of 0 and 10, and 1,000 periods on top of 0 (weight 199) and -1 at every step. A delivery of 5 on top of every step takes 0.7 s as one period, and 6.6 s as 52 periods of one step each, for the same answers. At a length of 365, that's 38 s, and over 100 s, where I stopped it.
3. **A period for each step takes the square of the length.** With limits of 0 and 0, so that there's one path, 50,000 steps take 4.4 s, and 200,000 take 87 s.
4. **`to_float()` gives 0 for a walk that has paths,** and only its comment says so. Take sizes -3 (weight 10), -2 (20), -1 (30), 0 (25) and 10 (15), a start of 2, a length of 3,650, and limits of 0 and 5. It is the nearest float, but a caller may read it as "impossible", or divide by it. Should there be a logarithm too?
5. **A size that a limit would always stop can still be refused.** Ten steps of -1, 1 or 2^62, between 0 and 5, are `BadRules`, as NOTES.md says. The refusal is clear, and few users will meet it.

## 2027-01-09, a second review, at 749c991
**No bug was found.**

### What I tried
I looked where the first review hadn't, again from a program that had added the package.
- **Very large chances, built from a known answer.** Walks of up to 12,000 steps with weights up to the largest Int, whose fractions have some 750,000 bits, and Fibonacci counts up to 100,000 steps. Lowest terms, the text and the float all matched Python's. A chance with 8 million digits took under a second to work out and print.
- **2,261 chances on or beside a tie between two floats,** near 1 and all through the subnormals. Each rounded as Python's does.
- **300 sets of rules with 30 to 120 steps,** too long to list, against a model that counts. They mixed calendars, jagged limits, checkpoints, lead changes and peaks. The totals agreed, and so did 6,030 tickets, most at the edge between two moves, and 2,016 lists of positions so far, of which 1,107 were doomed.
- **The versions before each of the last two tickets** (79cc2cd and 8fe5922). On 306 sets of rules each, the answers and the seeds' paths were the same. On the three that I timed, today's version is as fast.
- **Built into a Python library,** and called from four threads with stacks of 256 KB. The answers were the same. I didn't run a JavaScript build.
- **What a caller sees.** Every fault's message is true to its input. A copied sampler, or one whose rules are edited afterward, draws the same paths. Under `tasks.isolated`, limits on time and memory stop a runaway count, even of 2^40 moves, and the caller goes on.
- **Hard cases for `draw_from`.** Given the last of 5,001 moves, it took 19 times as long as a plain draw, but that's 3 microseconds. Finding where a doomed year dies out took 6 ms, where the count took 36.

### For the owner to decide
These are more gaps that README.md or NOTES.md names. The five above still stand.
1. **A size that's listed many times costs minutes.** A tester may well pass ten years of observed days as `steps`. Take -3 listed 360 times, -2 720 times, -1 1,080 times, 0 900 times and 10 540 times, with a length of 365, a start of 40, a lower limit of 0 and an end of exactly 40. That takes 118 s. With those numbers as weights, or with a period of 0 on top of every step, it takes 0.3 s, for the same total and chance. README warns of it. Should the package count each size once, if seeds can keep their paths?
2. **Amounts in cents run out of room within months.** Take sizes -1999, -4950, -12900, -799, 25000 and 61234, a start of 100,000 and a lower limit of 0. Sixty steps take 27 s and 4.5 GB, against 0.3 s in whole dollars. README says to round them, and no limit stops the count.
3. **The step that's named can be far from the mistake.** Take sizes 0, 1, 2 and 3, a length of 365, and an end of at most 100. From [0, 3, 6, …, 102], the budget is already spent at step 34, but `DiedOut` says 365. That's the settled rule, and it misleads most when a user gives real positions. Should they also be told the first of their positions from which there's no way to finish?
4. **Fresh seeds reach at most 2^64 paths,** though NOTES.md speaks of 2^256 states. `random.new` takes an i128 and uses its low 64 bits, so seeds 5 and 5 + 2^64 give the same path, with no warning. With a new seed for each path, some paths of a coin's 65 steps can never be drawn. Is that still "exact enough"?
