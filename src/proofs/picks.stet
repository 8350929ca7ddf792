// Counts the ways that a try's words can give one number.

part of picks

proof fn one_more_word(size: Int) {
  require size > 0
  claim ways(size) == (1 << 64) * ways(size - 1)

  big.exponents_add(2, 64, 64 * (size - 1))
}

proof fn way_has_its_index(size: Int, index: Int) {
  require size >= 0, 0 <= index < ways(size)
  decreases size
  claim nth_way(size, index).size == size and big.limbs_value(nth_way(size, index)) == index

  if size > 0 {
    one_more_word(size)
    way_has_its_index(size - 1, index / (1 << 64))
  }
}

proof fn way_is_listed(drawn: [u64]) {
  decreases drawn.size
  claim big.limbs_value(drawn) < ways(drawn.size)
  claim nth_way(drawn.size, big.limbs_value(drawn)) == drawn

  if drawn.size > 0 {
    one_more_word(drawn.size)
    way_is_listed(drawn[1..])
  }
}

// How many of the numbers below `count` leave this remainder.
spec fn tally(divisor: Int, remainder: Int, count: Int) -> Int {
  decreases max(count, 0)

  if count <= 0 or divisor <= 0 { return 0 }
  tally(divisor, remainder, count - 1) + if (count - 1) % divisor == remainder { 1 } else { 0 }
}

proof fn tally_is_count(bound: Int, number: Int, count: Int) {
  require 0 <= count <= ways(words_per_try(bound))
  decreases count
  claim tally(big.power(2, big.bit_size(bound)), number, count) == range_list(0, count)
    .count(way => number_from(bound, nth_way(words_per_try(bound), way)) == number)

  if count > 0 {
    tally_is_count(bound, number, count - 1)
    way_has_its_index(words_per_try(bound), count - 1)
  }
}

// Each run of `divisor` numbers has one with this remainder.
proof fn tally_by_runs(divisor: Int, remainder: Int, runs: Int, rest: Int) {
  require 0 <= remainder < divisor, runs >= 0, 0 <= rest <= divisor
  decreases (runs, rest)
  claim tally(divisor, remainder, runs * divisor + rest)
    == runs + if remainder < rest { 1 } else { 0 }

  if rest > 0 {
    tally_by_runs(divisor, remainder, runs, rest - 1)
  } else if runs > 0 {
    tally_by_runs(divisor, remainder, runs - 1, divisor)
  }
}
