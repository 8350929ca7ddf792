# walks
This package draws random paths of whole numbers that meet your rules. A tester might want a stock level that never goes negative, and a game's designer might want a close game that ends in a comeback.

You give it the sizes that a step can have, and how likely each one is. You can also give limits to stay between, checkpoints to pass through and a place to end. It returns paths that meet all of those rules, with exact probabilities, and tells you the chance that a walk with no such constraints would have met them. If no path can, it names the step at which the last walk dies out.

It counts the ways to finish from each position before it draws. So a path that would turn up once in a trillion tries takes no longer to draw than any other.

## Drawing a path
Add the package to your program with `stet add PATH/TO/THIS/FOLDER local/walks`. Then write your `Rules`, make a `Sampler` from them, and call `draw`. Each example on this page is a whole program, which you can run with `stet run`.

```stet
import random
import local/walks { Checkpoint, DiedOut, Rules, Sampler, Step }

fn main() {
  // A stock level that never goes negative, sells out on day 6 and then recovers.
  rules = Rules {
    steps: [Step { size: -1, weight: 3 }, Step { size: 2, weight: 1 }],
    length: 12,
    start: 3,
    lower: :fixed(0),
    checkpoints: [Checkpoint { step: 6, target: :exactly(0) }],
    end: :at_least(3),
  }

  sampler = Sampler(rules) catch DiedOut(died) {
    Console.print("no walk survives step {died.step}")
    return
  }

  var rng = random.new(1)
  Console.print("{sampler.draw(edit rng)}")  // [3, 2, 1, 3, 2, 1, 0, 2, 4, 3, 5, 4, 3]
  Console.print("{sampler.chance()}")  // 84807/4194304
}
```

A path is a list of `length + 1` positions: the start, which is step 0, and then one after each step. Making the sampler is what takes time and memory, so keep it if you want more paths.

The same rules can follow [a calendar](#a-calendar), in which some steps have other sizes, and a sampler can [go on from positions that you already have](#going-on-from-the-positions-so-far). For a longer example, demo/main.stet charts a stock level, and a close game that's played in turns.

## What's proved
These hold for all rules and calendars, as long as memory and the stack don't run out. A path *qualifies* if it has the right start and length, makes only moves that the calendar allows at that very step, and meets every limit, checkpoint, end, number of lead changes and peak. Its *weight* is the product of its moves' weights, each at its own step. A *ticket* is a number below the total weight of the paths that qualify, and each ticket is held by one path. src/meaning.stet has the exact terms.
- **Paths.** Every path that you're given qualifies.
- **Tickets.** Each path that qualifies holds exactly as many tickets as its weight, and no other path holds any. So a uniform ticket gives an exact draw.
- **Drawing.** `draw` picks a ticket with your generator, and returns the path that holds it. If the generator's numbers are uniform and independent, every ticket is equally likely. No number is used twice. src/picks.stet has the details.
- **Going on.** If some path that qualifies begins with your positions, `draw_from` returns one that begins with exactly them. It picks as `draw` does, and each way to finish holds as many tickets as the product of its remaining moves' weights. From the start alone, or no positions, it gives the path that `draw` would.
- **Totals.** `total_weight()` is the sum of the qualifying paths' weights. `chance()` is that over the weight of all walks on the same calendar, and is above 0 and at most 1.
- **Bad rules.** `Sampler(rules)` fails with `BadRules` just when the rules have one of the faults under [Bad rules](#bad-rules), and it names one that they really have. Breaking the cautious rule for overflow is such a fault, even if no walk would really overflow.
- **Dying out.** Any other rules give a sampler if some path qualifies, and otherwise `DiedOut`, with the first step that no walk survives. If your positions can't be finished, `draw_from` fails in the same way, for the walks that keep to them, and leaves your generator as it was.
- **Going wrong.** That failure always has a `hopeless_at`. Some path that qualifies begins with your positions before that step, and none does once it's included. `Sampler(rules)` never gives one.
- **No overflow.** No walk can leave an Int under rules that are accepted, and no index, sum or conversion in the package goes out of range.
- **No panics.** `Sampler(rules)`, `draw`, `draw_from`, `total_weight()` and `path_for` never panic, whatever you give them. `chance()` panics only if `big`'s `gcd` is wrong. All of these but `draw` and `draw_from` are also proved to finish.

The proofs assume the claims of Stet's `big`, `random` and std, which are proved separately.

## What's only tested
- **The generator.** A draw is only as exact as your generator is random, which nothing proves. Fresh seeds reach at most 2^64 paths. The tests sample every bit of large tickets, and every step of a long walk.
- **Finishing a draw.** `draw` and `draw_from` try until they get a ticket. If the generator's numbers are uniform, each try is proved to succeed at least half of the time.
- **Lowest terms.** That a chance is in lowest terms is only tested. It's reduced by `big`'s `gcd`, and every call checks that this leaves no remainder.
- **The stack.** The proofs allow for running out of it, because `big` recurses. A walk of 200,000 steps is tested.
- **Floats and text.** `to_float()` and `log10()` are only tested, including that they don't panic. The messages, and how a chance prints, are only tested too.
- **Cost.** Nothing is proved about time or memory. Tests check how many counts each rule needs, and that walks which die out within a few steps pay nothing for the rest of their length. They also check that steps share a calendar's moves, that equal sums are joined, and that replaced sums are never worked out. Drawn rules check that positions which plainly miss a later target are next to never counted, and that a repeated size has the same tickets as one that's listed once. Scripts limit the memory for a strict end and for an early death, and the time for ten years of observed days. Another checks that drawing a year's rest after each day takes at most twice as long as 365 plain draws. The times and sizes under [Cost](#cost) were only measured.

The tests also compare the package with a model that lists every walk, with known formulas, and with the paths that some seeds have to give.

## Rules
These are the fields of `Rules`. Only `steps` and `length` are required, and all bounds are inclusive.

| Field | What it says |
|-|-|
| `steps` | These are the usual sizes. Each has a `size`, and a whole-number `weight`, which is 1 unless you give one. For chances of 0.3 and 0.7, write 3 and 7. Repeating a size, here or in a period, is just like listing it once, at the first place where it has some weight, with its weights added up. |
| `length` | A path takes this many steps. |
| `start` | This is its first position, which is 0 unless you give one. |
| `lower`, `upper` | It stays between these limits. Each is `:fixed(n)`, or `:moving(values)` with a value for each position, as from `List.filled_by(length + 1, step => step / 2)`. |
| `checkpoints` | Each says where it has to be at some step, as `:exactly(n)`, `:at_least(n)`, `:at_most(n)` or `:between(low, high)`. |
| `end` | This says where it ends, in the same terms. |
| `lead_changes` | It goes from one side of 0 to the other exactly this many times. Touching 0 and turning back isn't a change. |
| `peak` | This is its highest position, which it touches at least once and never passes. |
| `periods` | These make a calendar of steps that have other sizes. There are none unless you give some. |

## A calendar
This shop sells one or two a day, gets a delivery on Mondays and is shut on Sundays. Step 1 is a Monday.

```stet
import random
import local/walks { Period, Rules, Sampler, Step }

fn main() {
  rules = Rules {
    steps: [Step { size: -2 }, Step { size: -1, weight: 3 }],
    periods: [
      Period { kind: :on_top, steps: [Step { size: 6 }, Step { size: 8 }], first: 1, stride: 7 },
      Period { kind: :instead, steps: [Step { size: 0 }], first: 7, stride: 7 },
    ],
    length: 14,
    start: 2,
    lower: :fixed(0),
  }

  sampler = Sampler(rules)
  var rng = random.new(1)
  Console.print("{sampler.draw(edit rng)}")  // [2, 6, 5, 4, 3, 2, 1, 1, 8, 7, 6, 4, 3, 1, 1]
  Console.print("{sampler.chance()}")  // 50037831/67108864
}
```

Steps are numbered from 1, so step n arrives at `path[n]`, which a checkpoint at n tests. A `Period` covers step `first`, and then every `stride` steps up to and including `last`. The stride is 1 unless you give one, and with no `last` it goes on to the end. It may end, or even begin, after the walk does.

To find a step's *moves*, begin with the usual sizes, and apply each period that covers the step, in the order that you listed them.

| `kind` | What its sizes do |
|-|-|
| `:instead` | They replace everything so far. So a holiday that's listed after a delivery cancels it. |
| `:on_top` | A move is one of the moves so far plus one of them, and has the product of the two weights. Combinations with the same sum are one move, and their weights add up. |

The other rules see only the position after a whole move. An unconstrained walk follows the same calendar, and makes each move with a chance of its weight over that step's total.

## Going on from the positions so far
Give `draw_from` the positions that you already have, from step 0 on, and it returns them with a drawn rest. Say that you spend 0 to 3 a day, and at most 10 in a week. The position is what you've spent so far.

```stet
import random
import local/walks { DiedOut, Rules, Sampler, Step }

fn main() {
  steps = [0, 1, 2, 3].map(size => Step { size })
  sampler = Sampler(Rules { steps, length: 7, end: :at_most(10) })

  var rng = random.new(1)
  Console.print("{sampler.draw_from([0, 3, 4], edit rng)}")  // [0, 3, 4, 5, 6, 6, 6, 9]

  _ = sampler.draw_from([0, 3, 6, 9, 12, 13], edit rng) catch DiedOut(died) {
    Console.print("{died.step}")  // 7
    if died.hopeless_at is some(step) { Console.print("{step}") }  // 4
    return
  }
}
```

The steps keep their numbers, so the shop's Sunday would still be step 7. Lead changes that you've already had count, and so does a peak that you've already touched. An empty list, or the start alone, gives the path that `draw` would, and a finished path comes back as it is. Nothing is counted again and the sampler doesn't change, so one sampler serves any number of these calls, in any order.

If there's no way to finish, it fails with `DiedOut { step, hopeless_at }`, and leaves your generator as it was. The `step` is the first that no walk survives while it keeps to your positions. It's the first of these that applies:

| If your positions | The step is |
|-|-|
| Don't begin at the start | 0 |
| Make a move that the calendar doesn't allow, or break a rule | The first at which they do |
| Are more than a path has | `length + 1` |
| Are fine so far, but can't be finished | The one at which the last walk that goes on from them dies |

That may be long after your mistake, so `hopeless_at` says where your positions went wrong: the least n for which no qualifying path begins with your positions 0 to n. It's 0 for a wrong start, and `length + 1` if you only gave too many. In the example, no rule is broken until the week ends at step 7, but `hopeless_at` is 4, where you reached 12. The failure's message gives both.

## Calls
| Call | What it does |
|-|-|
| `Sampler(rules)` | It counts the completions from every reachable position, except those that plainly have none. If no path exists, it fails with `DiedOut`, whose `step` is the first that no walk survives, and whose `hopeless_at` is none. If the rules make no sense, as with a negative weight, it fails with [`BadRules`](#bad-rules). |
| `draw(edit rng)` | It returns a path, with a chance that's proportional to its weight. |
| `draw_from(so_far, edit rng)` | It returns a path that begins with the positions so far. Each way to finish has a chance that's proportional to the product of its moves' weights. If there's no way, it fails with `DiedOut { step, hopeless_at }`. |
| `chance()` | It returns the chance that an unconstrained walk would have qualified. It has a `numerator` and a `denominator`, each a `big.Nat`, and `to_float()`. That's 0 for a chance below about 1e-324, so there's also `log10()`, its logarithm to base 10. That's always finite, is within a millionth, is never above 0, and is exactly 0 for a certainty. |
| `total_weight()` | It returns the sum of the qualifying paths' weights. If each step's moves all differ and have a weight of 1, that's how many there are. |
| `path_for(ticket)` | It returns the path that holds a ticket, which is a number below `total_weight()`. A path holds as many tickets as its weight. Use it to list paths, or to bring your own randomness. |

`draw` and `draw_from` pick a ticket with your generator. `random.new` uses only a seed's low 64 bits, so seeds 5 and 5 + 2^64 give the same path, and a fresh seed for each draw reaches at most 2^64 paths. Some paths of a coin's 65 steps never turn up that way. Nor is the generator any good for secrets. If either matters, give `path_for` a uniform ticket of your own, with a checkpoint for each position so far.

## Bad rules
Rules that make no sense fail with a `BadRules`, which names one of these faults. Rules that are only impossible to meet give `DiedOut` instead.

| Fault | What's wrong |
|-|-|
| `bad_length(length)` | The length is negative, or too long for a list. |
| `negative_weight(step)` | A usual size has a negative weight. |
| `no_steps` | No usual size has any weight. |
| `wrong_limit_size(size)` | A moving limit doesn't have `length + 1` values. |
| `checkpoint_outside_walk(step)` | A checkpoint is before step 0 or after the last step. |
| `negative_lead_changes(count)` | The number of lead changes is negative. |
| `bad_period(index, fault)` | A period has a `PeriodFault`. That's a first step below 1 (`bad_first`), a stride below 1 (`bad_stride`), a last step before its first (`last_before_first`), a negative weight (`negative_weight`), or no size with any weight (`no_steps`). |
| `position_overflow(step)` | A usual size would leave the range of an Int if it were taken at every step. |
| `period_overflow(index)` | The usual sizes fit, but this period takes a sum in the rule below out of range. |

A period's index starts at 0. Each period is checked even if it covers no step of the walk, and the usual sizes are checked even if periods replace them at every step.

**Overflow** goes by one cautious rule. Add to the start the largest usual rise times the length, and each period's largest rise times the number of this walk's steps that it covers, whichever kind it is. That has to fit in an Int, and so does the same sum of the largest falls. Sizes of weight 0 don't count, and a list with no rise, or no fall, adds 0. Rules that break this are refused even if no walk would really overflow. So ten steps of -1, 1 or 2^62, between limits of 0 and 5, are bad rules, though they have paths.

## Cost
A sampler keeps an exact count for each position that's reachable at each step, and the counts get longer with the walk. So between limits, memory grows with the square of the length, and without them with the cube. `lead_changes: n` multiplies it by up to 2n + 3, and `peak` by up to 2.
- **Sizes that are far apart cost much more,** such as prices in cents, since few of their sums coincide. With k such sizes, the positions at a step can grow with the length to the power k - 1. Round them if you can.
- **A strict `end` or checkpoint saves the work that comes before it.** A position costs next to nothing if it's plainly too high or too low for the end, a later checkpoint or a later limit, even with the smallest or the largest move at every step left. One that can't finish for another reason, such as a peak that's out of reach, is still counted. And if there's no path, finding the step to name visits every reachable position.
- **Time grows with the number of different sizes.** Listing one many times costs no more than giving it a weight, so ten years of observed days will do as `steps`.
- **Periods on top cost more as they make more different moves,** even moves that the limits rule out. Forty periods of 0 or 1 make 41 moves, but forty whose sums never coincide make 2^40, which won't fit in memory.
- **They also cost more as there are more of them.** The moves are worked out and kept once for each set of periods in effect, at steps that some walk reaches, and each set starts again from the usual sizes. Take a year between 0 and 100, with one more period on top each day, of 0 (weight 9), 1 or -1. That took 41 s, though no step has over 731 moves.
- **Each step looks through all of the periods,** once, as it's counted. So use a stride where you can: 50,000 steps that each have their own period take 2 s.
- **The steps after the walks die out aren't always free.** The count keeps every position until it has about as many as the walk has steps. Then it works out what's too high or too low at every step, even those that no walk reaches. Sizes of -1 and -2, from 7,000 with a lower limit of 0, die out at step 7,001. That took 15 MB at a length of 8,000, and 697 MB at 10 million.
- **`draw_from` takes about as long as `draw`,** and less as more of the path is given. Drawing a year's rest again after each of its days took 0.05 s, and 365 plain draws took 0.14 s. But if your positions are fine so far and can't be finished, it searches all the positions that follow for the step to name, even those that weren't worth counting. That can take longer than the count did.
- **No rules are refused for their cost,** and running out of memory stops your program. So bound any rules that come from strangers.

These were measured on one core:

| Walk | To count | Memory | To draw |
|-|-:|-:|-:|
| 365 steps of 4 sizes, from 0 to 200, with a peak | 0.04 s | 23 MB | 0.2 ms |
| 365 steps of a shop's calendar, with 4 periods, from 0 to 80 | 0.01 s | 13 MB | 0.2 ms |
| 200 steps of 6 sizes, within 15 of 0, with 20 lead changes and a peak | 0.1 s | 34 MB | 0.3 ms |
| 1,000 steps of 4 sizes, with no upper limit | 1.6 s | 660 MB | 2 ms |
| 10,000 steps of 4 sizes, from 0 to 100 | 3.5 s | 2.2 GB | 35 ms |
| 3,650 steps of 0, 1 or 5 that end at exactly 10, with no limits | 0.05 s | 69 MB | 4 ms |
| 40 steps of 6 sizes that are far apart, with no limits | 4.7 s | 1 GB | 0.1 ms |
| 1 step with 22 periods on top, which make 4 million different moves, with no limits | 3.1 s | 760 MB | 240 ms |
