// Which number a generator's words pick below a bound. None of this is compiled.

import big
import random { Rng }

// A number, and how many tries were thrown away before the one that gave it.
pub spec data Pick { number: Int, rejected: Int }

// Whether this is the first of the generator's tries that's below the bound. The generator is left
// just after that try, so no later pick uses its words again.
pub spec fn is_picked(bound: Int, before: Rng, after: Rng, pick: Pick) -> Bool {
  are_rejected(bound, before, pick.rejected)
    and pick.number == nth_try(bound, before, pick.rejected)
    and pick.number < bound
    and identical(after, after_tries(bound, before, pick.rejected + 1))
}

pub spec fn are_rejected(bound: Int, rng: Rng, count: Int) -> Bool {
  count >= 0 and every earlier in 0..count { nth_try(bound, rng, earlier) >= bound }
}

spec fn nth_try(bound: Int, rng: Rng, index: Int) -> Int {
  number_from(bound, words(after_tries(bound, rng, index), words_per_try(bound)))
}

// The number that a try makes of its words, which has no more bits than the bound.
spec fn number_from(bound: Int, drawn: [u64]) -> Int {
  big.limbs_value(drawn) % big.power(2, big.bit_size(bound))
}

spec fn words_per_try(bound: Int) -> Int { (big.bit_size(bound) + 63) / 64 }

pub spec fn after_tries(bound: Int, rng: Rng, count: Int) -> Rng {
  if count <= 0 { return rng }
  after_words(after_tries(bound, rng, count - 1), words_per_try(bound))
}

// What `count` calls of `next` would return.
pub spec fn words(rng: Rng, count: Int) -> [u64] {
  if count <= 0 { return [] }
  var last = after_words(rng, count - 1)
  word = last.next()
  words(rng, count - 1) + [word]
}

// The generator after those calls.
pub spec fn after_words(rng: Rng, count: Int) -> Rng {
  if count <= 0 { return rng }
  var last = after_words(rng, count - 1)
  _ = last.next()
  last
}
