// Random numbers of any size.

import big { Nat }
import random { Rng }

import ./picks { Pick, after_tries, after_words, are_rejected, is_picked, words }

// Returns a number below `bound`, each equally likely.
pub fn below(bound: Nat, edit rng: Rng) -> Nat {
  require not bound.is_zero()
  claim result.value() < bound.value()
  claim any pick: Pick {
    is_picked(bound.value(), old rng, rng, pick) and pick.number == result.value()
  }

  // Taking a remainder would favor small numbers, so a number that's too large is thrown away. At
  // most half of them are.
  bits = bound.bit_length()
  spec var rejected = 0
  loop {
    invariant are_rejected(bound.value(), old rng, rejected)
    invariant identical(rng, after_tries(bound.value(), old rng, rejected))

    number = Nat.from_limbs(next_words(bits.ceil_div(64), edit rng)).low_bits(bits)
    if number.compare(bound) < 0 {
      prove is_picked(bound.value(), old rng, rng, Pick { rejected, number: number.value() })
      return number
    }

    spec rejected += 1
  }
}

fn next_words(count: Size, edit rng: Rng) -> List<u64> {
  claim result == words(old rng, count) and identical(rng, after_words(old rng, count))
  claim terminates

  var drawn = List<u64>()
  drawn.reserve(count)
  for at in 0..count {
    invariant drawn == words(old rng, at) and identical(rng, after_words(old rng, at))

    drawn.push(rng.next())
  }

  drawn
}
