// Exact probabilities.

import big { Nat }

// A probability, as a fraction in lowest terms.
pub type Chance { pub readonly numerator: Nat, pub readonly denominator: Nat }

Chance is Equal

Chance is Shown {
  fn text(self) -> Text { "{@numerator}/{@denominator}" }
}

// Returns the nearest float. A chance below about 1e-324 gives 0, though the fraction never is.
pub fn Chance.to_float(self) -> F64 {
  quotient = @numerator.to_integer().divide_to_float(@denominator.to_integer())
  quotient else panic("a chance is between 0 and 1")
}

// Returns `part` out of `whole`.
pub fn of(part: Nat, whole: Nat) -> Chance {
  claim result.numerator.value() * whole.value() == result.denominator.value() * part.value()
  claim if whole.value() > 0 { result.denominator.value() > 0 }

  common = part.gcd(whole)
  Chance { numerator: divide_exactly(part, common), denominator: divide_exactly(whole, common) }
}

fn divide_exactly(number: Nat, divisor: Nat) -> Nat {
  claim divisor.value() > 0 and result.value() * divisor.value() == number.value()

  division = number.div_rem(divisor) else panic("a chance isn't out of 0")
  if not division.remainder.is_zero() { panic("a common divisor leaves no remainder") }
  division.quotient
}
