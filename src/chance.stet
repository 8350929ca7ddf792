// Exact probabilities.

import big { Nat }

// A probability, as a fraction in lowest terms.
pub type Chance { pub readonly numerator: Nat, pub readonly denominator: Nat }
  claim 0 < @numerator.value() <= @denominator.value()

Chance is Equal

Chance is Shown {
  fn text(self) -> Text { "{@numerator}/{@denominator}" }
}

// Returns the nearest float. A chance below about 1e-324 gives 0, though the fraction never is, so
// read one that may be tiny by `log10`.
pub fn Chance.to_float(self) -> F64 { nearest_float(@numerator, @denominator) }

// Returns the logarithm to base 10, to within a millionth. It's always finite, is never above 0,
// and is exactly 0 for a certainty.
pub fn Chance.log10(self) -> F64 {
  // Doubling the chance this often brings it above 1/4, where a float is precise, but not above 1.
  // So neither term can be above 0, however it's rounded.
  doublings = max(@denominator.bit_length() - @numerator.bit_length() - 1, 0)
  nearest_float(@numerator.shl(doublings), @denominator).log10() - F64(doublings) * 2.0.log10()
}

fn nearest_float(part: Nat, whole: Nat) -> F64 {
  part.to_integer().divide_to_float(whole.to_integer()) else panic("a chance is between 0 and 1")
}

// Returns `part` out of `whole`.
pub fn of(part: Nat, whole: Nat) -> Chance {
  proved require 0 < part.value() <= whole.value()
  claim result.numerator.value() * whole.value() == result.denominator.value() * part.value()

  // So it's in lowest terms if big's gcd is right, which is tested but not proved.
  claim result.denominator.value() * part.gcd(whole).value() == whole.value()

  common = part.gcd(whole)
  Chance { numerator: divide_exactly(part, common), denominator: divide_exactly(whole, common) }
}

fn divide_exactly(number: Nat, divisor: Nat) -> Nat {
  claim divisor.value() > 0 and result.value() * divisor.value() == number.value()

  division = number.div_rem(divisor) else gcd_is_wrong(number, divisor)
  if not division.remainder.is_zero() { gcd_is_wrong(number, divisor) }
  division.quotient
}

// This is the one panic that `Sampler.chance` allows. Euclid's algorithm could be proved not to
// need it, but takes ten times as long as big's gcd.
fn gcd_is_wrong(number: Nat, divisor: Nat) -> never {
  proved require divisor.value() == 0 or number.value() % divisor.value() != 0

  panic("a common divisor leaves no remainder")
}
