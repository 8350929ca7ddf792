import random

// Each tally expects 1,000, with a standard deviation of about 30.
fn is_even_split(tallies: [Int]) -> Bool { tallies.all(tally => 880 <= tally <= 1120) }

fn small(number: Nat) -> Int { Int(number.to_u64() else panic("the number is small")) }

test "every number below a small bound is as likely" {
  bound = each(1, 2, 3, 5, 8)
  var rng = random.new(1), tallies = List.filled(bound, 0)
  for _ in 0..bound * 1000 {
    tallies[small(below(Nat.from_u64(u64(bound)), edit rng))] += 1
  }

  expect is_even_split(tallies)
}

test "the high and the low bits are uniform, on either side of a word's edge" {
  shift = each(61, 62, 63, 64, 126, 200)
  bound = Nat.from_u64(3).shl(shift)
  var rng = random.new(2), high = [0; 3], low = [0; 2]
  for round in 0..3000 {
    number = below(bound, edit rng)
    high[small(number.shr(shift))] += 1
    if round < 2000 { low[Int(number.is_odd())] += 1 }
  }

  expect is_even_split(high) and is_even_split(low)
}

test "every bit of a large number is set half of the time" {
  shift = each(64, 191, 192, 193, 1000)
  bound = Nat.from_u64(3).shl(shift)
  var rng = random.new(4), tallies = List.filled(shift, 0)
  for _ in 0..2000 {
    number = below(bound, edit rng)
    for bit, edit tally in tallies { tally += Int(number.has_bit(bit)) }
  }

  expect is_even_split(tallies)
}

test "no word is used twice, in one number or in two" {
  bound = Nat.from_u64(3).shl(64 * 500)
  var rng = random.new(5), words = Set<u64>()
  for _ in 0..20 { words.extend(below(bound, edit rng).low_limbs(500)) }
  expect words.size == 20 * 500
}
