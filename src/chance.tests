import random

fn nat(number: u64) -> Nat { Nat.from_u64(number) }

// Euclid's algorithm, as a check on big's faster one.
fn plain_gcd(take a: Nat, take b: Nat) -> Nat {
  while a.div_rem(b) is some(division) { (a, b) = (b, division.remainder) }
  a
}

fn some_number(edit rng: random.Rng) -> Nat {
  Nat.from_bytes(rng.bytes(rng.below(200))).add(nat(1))
}

test "a chance of any size is in lowest terms" (seed: u64) {
  var rng = random.new(seed)
  common = some_number(edit rng)
  part = some_number(edit rng).mul(common)
  whole = some_number(edit rng).mul(common).add(part)
  chance = of(part, whole)
  expect plain_gcd(chance.numerator, chance.denominator) == nat(1)
  expect chance.numerator.mul(whole) == chance.denominator.mul(part)
}

test "a chance has a float, even if its terms are too large for one" {
  // This is Python's answer for 3**1000 / 5**700.
  expect of(nat(3).pow(1000), nat(5).pow(700)).to_float() == 6.95427218194047e-13
}

test "the float is the nearest, even where the last of 1,000 bits decides" {
  whole = nat(1).shl(1054)
  halfway = nat((1 << 53) + 1).shl(1000)
  expect of(halfway, whole).to_float() == 0.5
  expect of(halfway.add(nat(1)), whole).to_float() == 0.5 + F64.epsilon() / 2.0
}

test "a chance is 0 as a float only if that's the nearest" {
  expect of(nat(3), nat(1).shl(1076)).to_float() == F64.from_bits(1)
  expect of(nat(1), nat(1).shl(1076)).to_float() == 0.0
  expect of(nat(7), nat(7)).to_float() == 1.0
}
