# walks
Draws whole-number paths with steps of your choice, which stay between moving limits, pass through checkpoints and end where you require. The probabilities are exact, and a path that would turn up once in a trillion tries takes no longer to draw than any other.

Add the package with `stet add PATH/TO/THIS/FOLDER local/walks`, and then:

```stet
import random
import local/walks { Checkpoint, DiedOut, Rules, Sampler, Step }

fn main() {
  // A stock level that never goes negative, sells out on day 6 and then recovers.
  rules = Rules {
    steps: [Step { size: -1, weight: 3 }, Step { size: 2, weight: 1 }],
    length: 12,
    start: 3,
    lower: :fixed(0),
    checkpoints: [Checkpoint { step: 6, target: :exactly(0) }],
    end: :at_least(3),
  }

  sampler = Sampler(rules) catch DiedOut(died) {
    Console.print("no walk survives step {died.step}")
    return
  }

  var rng = random.new(1)
  Console.print("{sampler.draw(edit rng)}")  // [3, 2, 1, 3, 2, 1, 0, 2, 4, 3, 5, 4, 3]
  Console.print("{sampler.chance()}")  // 84807/4194304
}
```

demo/main.stet charts a longer stock level, and a close game that ends in a comeback.

## Rules
A path is a list of `length + 1` positions: the start, which is step 0, and then one after each step. All bounds are inclusive. Only `steps` and `length` are required.

| Field | What it says |
|-|-|
| `steps` | Each step's `size`, and its whole-number `weight`, which is 1 unless you give one. For chances of 0.3 and 0.7, write 3 and 7. |
| `length` | How many steps a path takes |
| `start` | Its first position, which is 0 unless you give one |
| `lower`, `upper` | `:fixed(n)`, or `:moving(values)` with a value for each position, as from `List.filled_by(length + 1, step => step / 2)` |
| `checkpoints` | Where it is at some steps: `:exactly(n)`, `:at_least(n)`, `:at_most(n)` or `:between(low, high)` |
| `end` | Where it ends, in the same terms |
| `lead_changes` | Exactly how many times it goes from one side of 0 to the other. Touching 0 and turning back isn't a change. |
| `peak` | Its highest position, which it touches and never passes |

## Calls
| Call | What it does |
|-|-|
| `Sampler(rules)` | Counts the completions from every reachable position. If no path exists, it fails with `DiedOut { step }`, the first step that no walk survives. If the rules make no sense, as with a negative weight, it fails with `BadRules`. |
| `draw(edit rng)` | Returns a path, with a chance that's proportional to the product of its step weights, which is its *weight* |
| `chance()` | Returns the chance that an unconstrained walk would have qualified. It has a `numerator` and a `denominator`, each a `big.Nat`, and `to_float()`. |
| `total_weight()` | Returns the sum of the qualifying paths' weights. If each size is listed once, with a weight of 1, that's how many there are. |
| `path_for(ticket)` | Returns the path that holds a ticket, which is a number below `total_weight()`. A path holds as many tickets as its weight. Use it to list paths, or to bring your own randomness. |

`draw` picks a ticket with your generator. A generator has only so many states, so in a long walk its seeds can't reach every path, and it's no good for secrets. If either matters, give `path_for` a uniform ticket of your own.

## Cost
A sampler keeps an exact count for each position that's reachable at each step, and the counts get longer with the walk. So between limits, memory grows with the square of the length, and without them with the cube. `lead_changes: n` multiplies it by up to 2n + 3, and `peak` by up to 2.
- **Sizes that are far apart cost much more,** such as prices in cents, since few of their sums coincide. With k such sizes, the positions at a step can grow with the length to the power k - 1. Round them if you can.
- **A position is counted even if the end can't be reached from it.** So a strict `end` or checkpoint doesn't save the work that comes before it, though a moving limit does.
- **Time grows with the list of steps.** Give a size a weight, and don't list it many times.
- **The package sets no limit,** and running out of memory stops your program. So bound any rules that come from strangers.

These were measured on one core:

| Walk | To count | Memory | To draw |
|-|-:|-:|-:|
| 365 steps of 4 sizes, from 0 to 200, with a peak | 0.04 s | 23 MB | 0.2 ms |
| 200 steps of 6 sizes, within 15 of 0, with 20 lead changes and a peak | 0.1 s | 34 MB | 0.3 ms |
| 1,000 steps of 4 sizes, with no upper limit | 1.6 s | 660 MB | 2 ms |
| 10,000 steps of 4 sizes, from 0 to 100 | 3.5 s | 2.2 GB | 35 ms |
| 40 steps of 6 sizes that are far apart, with no limits | 4.7 s | 1 GB | 0.1 ms |

## What's proved
These hold for all rules, as long as memory and the stack don't run out. src/meaning.stet defines their terms.
- Every path that's returned has the right start and length, uses only your steps, and meets every limit, checkpoint, end, number of lead changes and peak.
- Each path that qualifies holds exactly as many tickets as its weight, and no other path holds any. So a uniform ticket gives an exact draw.
- `draw` makes numbers from your generator's next words, takes the first that's below `total_weight()` as its ticket, and returns that ticket's path. Each ticket comes from equally many lists of words, and the generator is left just after the words that were used. So if the words are uniform and independent, every draw is exact, however long the walk. src/picks.stet has the details.
- `total_weight()` is what you'd get by listing every walk. `chance()` is that over the weight of all walks, and is above 0 and at most 1.
- A sampler is made whenever the rules make sense and some path meets them. Other rules that make sense fail with `DiedOut`, whose step is the first that no walk survives. The rest fail with a `BadRules` that names a fault which they really have. NOTES.md lists the faults. One is a step so large that repeating it would overflow an Int, even if a limit would stop it.
- `Sampler(rules)`, `total_weight()` and `path_for` always finish, and never panic. `draw` never panics. `chance()` always finishes, and panics only if `big`'s `gcd` is wrong.
- No index, sum or conversion in the package goes out of range.

### Where the proofs stop
They assume the claims of Stet's `big`, `random` and std, which are proved separately.
- **The generator.** Nothing proves that its words are random enough. Nor is `draw` proved to finish, since it tries until it gets a ticket. With uniform words, each try is proved to succeed at least half of the time. The tests sample every bit of large tickets, and every step of a long walk.
- **Lowest terms.** A chance is proved to be reduced by `big`'s `gcd`. That this leaves no remainder is checked on every call, and that it leaves no common factor is only tested.
- **The stack.** The proofs allow for running out of it, because `big` recurses. A walk of 200,000 steps is tested.
- **Floats and text.** `to_float()` is only tested, including that it doesn't panic. So are the messages, and how a chance prints.
- **Cost.** How many counts each rule needs is tested, and so is that the steps after the walks have died out cost nothing. The times and sizes above were only measured.

The tests also compare the package with a model that lists every walk, with known formulas, and with the paths that some seeds have to give.
