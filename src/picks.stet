// Which number a generator's words pick below a bound, and why that's fair. None of this is
// compiled.

part proofs/picks

import big
import random { Rng }

// A number, and how many tries were thrown away before the one that gave it.
pub spec data Pick { number: Int, rejected: Int }

// Whether this is the first of the generator's tries that's below the bound. The generator is left
// just after that try, so no later pick uses its words again.
pub spec fn is_picked(bound: Int, before: Rng, after: Rng, pick: Pick) -> Bool {
  are_rejected(bound, before, pick.rejected)
    and pick.number == nth_try(bound, before, pick.rejected)
    and pick.number < bound
    and identical(after, after_tries(bound, before, pick.rejected + 1))
}

pub spec fn are_rejected(bound: Int, rng: Rng, count: Int) -> Bool {
  count >= 0 and every earlier in 0..count { nth_try(bound, rng, earlier) >= bound }
}

spec fn nth_try(bound: Int, rng: Rng, index: Int) -> Int {
  number_from(bound, words(after_tries(bound, rng, index), words_per_try(bound)))
}

// The number that a try makes of its words, which has no more bits than the bound.
spec fn number_from(bound: Int, drawn: [u64]) -> Int {
  big.limbs_value(drawn) % big.power(2, big.bit_size(bound))
}

spec fn words_per_try(bound: Int) -> Int { (big.bit_size(bound) + 63) / 64 }

pub spec fn after_tries(bound: Int, rng: Rng, count: Int) -> Rng {
  if count <= 0 { return rng }
  after_words(after_tries(bound, rng, count - 1), words_per_try(bound))
}

// What `count` calls of `next` would return.
pub spec fn words(rng: Rng, count: Int) -> [u64] {
  if count <= 0 { return [] }
  var last = after_words(rng, count - 1)
  word = last.next()
  words(rng, count - 1) + [word]
}

// The generator after those calls.
pub spec fn after_words(rng: Rng, count: Int) -> Rng {
  if count <= 0 { return rng }
  var last = after_words(rng, count - 1)
  _ = last.next()
  last
}

// Of all the ways that a try's words can fall, each number below the bound comes from equally many,
// and at least half give such a number. So if the words are uniform and independent, so is a pick.
pub proof fn tries_are_fair(bound: Int, number: Int) {
  require 0 <= number < bound

  spec size = words_per_try(bound)
  spec share = big.power(2, 64 * size - big.bit_size(bound))

  claim range_list(0, ways(size)).count(way => number_from(bound, nth_way(size, way)) == number)
    == share
  claim ways(size) <= 2 * bound * share

  bits = big.bit_size(bound)
  big.bit_size_upper_bound(bound)
  big.bit_size_lower_bound(bound)
  big.exponents_add(2, 64 * size - bits, bits)
  tally_is_count(bound, number, ways(size))
  tally_by_runs(big.power(2, bits), number, share, 0)
}

// How many ways this many words can fall.
spec fn ways(size: Int) -> Int { big.power(2, 64 * size) }

// One of those ways, whose words are the digits of `index`.
spec fn nth_way(size: Int, index: Int) -> [u64] {
  if size <= 0 or index < 0 { return [] }
  [u64(index % (1 << 64))] + nth_way(size - 1, index / (1 << 64))
}

// `nth_way` lists every list of words, and lists it once.
pub proof fn each_way_is_listed_once(drawn: [u64], index: Int) {
  claim (0 <= index < ways(drawn.size) and nth_way(drawn.size, index) == drawn)
    == (index == big.limbs_value(drawn))

  way_is_listed(drawn)

  // No other index gives these words, since the words determine it.
  if 0 <= index < ways(drawn.size) { way_has_its_index(drawn.size, index) }
}
