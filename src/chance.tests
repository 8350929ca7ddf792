import random

import ../tests/samples { nat }

// Euclid's algorithm, as a check on big's faster one.
fn plain_gcd(take a: Nat, take b: Nat) -> Nat {
  while a.div_rem(b) is some(division) { (a, b) = (b, division.remainder) }
  a
}

fn some_number(edit rng: random.Rng) -> Nat {
  Nat.from_bytes(rng.bytes(rng.below(200))).add(nat(1))
}

test "a chance of any size is in lowest terms" (seed: u64) {
  var rng = random.new(seed)
  common = some_number(edit rng)
  part = some_number(edit rng).mul(common)
  whole = some_number(edit rng).mul(common).add(part)
  chance = of(part, whole)
  expect plain_gcd(chance.numerator, chance.denominator) == nat(1)
  expect chance.numerator.mul(whole) == chance.denominator.mul(part)
}

test "a chance has a float, even if its terms are too large for one" {
  // This is Python's answer for 3**1000 / 5**700.
  expect of(nat(3).pow(1000), nat(5).pow(700)).to_float() == 6.95427218194047e-13
}

test "the float is the nearest, even where the last of 1,000 bits decides" {
  whole = nat(1).shl(1054)
  halfway = nat((1 << 53) + 1).shl(1000)
  expect of(halfway, whole).to_float() == 0.5
  expect of(halfway.add(nat(1)), whole).to_float() == 0.5 + F64.epsilon() / 2.0
}

test "a chance is 0 as a float only if that's the nearest" {
  expect of(nat(3), nat(1).shl(1076)).to_float() == F64.from_bits(1)
  expect of(nat(1), nat(1).shl(1076)).to_float() == 0.0
  expect of(nat(7), nat(7)).to_float() == 1.0
}

// The numerator and the denominator may each be far too large for a float.
test "a chance of any size has its logarithm, to within a millionth" (a: u32, b: u32, seed: u64) {
  var rng = random.new(seed)
  (part, whole) = (Int(min(a, b)) + 1, Int(max(a, b)) + 1)
  (ups, downs) = (rng.below(3000), rng.below(1 << rng.below(15)))
  chance = of(nat(part).mul(nat(3).pow(ups)), nat(whole).mul(nat(10).pow(ups + downs)))
  expected = F64(part).log10() - F64(whole).log10() + F64(ups) * 0.3.log10() - F64(downs)
  expect (chance.log10() - expected).abs() <= 1e-6 and chance.log10() <= 0.0
}

// Rounding could take these above 0, most of all where the denominator is one bit longer.
test "the logarithm of a near certainty is never above 0" (bits: u8) {
  whole = nat(1).shl(Int(bits) + 40).add(nat(each(0, 1, 2)))
  part = whole.checked_sub(nat(each(1, 2, 3))) else panic("the whole is larger")
  expect -1e-6 <= of(part, whole).log10() <= 0.0
}
