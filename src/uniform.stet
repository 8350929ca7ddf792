// Random numbers of any size.

import big { Nat }
import random { Rng }

// Returns a number below `bound`, each equally likely.
pub fn below(bound: Nat, edit rng: Rng) -> Nat {
  require not bound.is_zero()
  claim result.value() < bound.value()

  // Taking a remainder would favor small numbers, so a number that's too large is thrown away. At
  // most half of them are.
  bits = bound.bit_length()
  loop {
    limbs = List.filled_by(bits.ceil_div(64), _ => rng.next())
    number = Nat.from_limbs(limbs).low_bits(bits)
    if number.compare(bound) < 0 { return number }
  }
}
