import random
import /tests/support/exact { units }

test "a chance is in lowest terms" {
  chance = ratio(Nat.from_u64(6), Nat.from_u64(16))
  expect "{chance}" == "3/8" and chance.nearest_float() == 0.375
  expect ratio(Nat.zero(), Nat.from_u64(7)) == impossible() and "{impossible()}" == "0/1"
  expect ratio(Nat.from_u64(5), Nat.from_u64(15)) == one_in(3)
}

test "a chance that's too small for a float still isn't zero" {
  chance = ratio(Nat.from_u64(1), Nat.from_u64(1).shl(2099))
  expect chance.nearest_float() == 0.0 and not chance.is_zero()
  expect impossible().is_zero()
}

// How far `x` is from the chance, times the chance's denominator, in units of the smallest F64.
fn distance(chance: Probability, x: F64) -> Nat {
  scaled = chance.numerator.shl(1074).to_integer()
  units(x).mul(chance.denominator.to_integer()).sub(scaled).magnitude
}

// Neither neighbor of the float is nearer, and if one is as near, the float is the even one.
fn expect_nearest(chance: Probability) {
  x = chance.nearest_float()
  for neighbor in [x.nextafter(-1.0), x.nextafter(2.0)] {
    order = distance(chance, x).compare(distance(chance, neighbor))
    expect order < 0 or (order == 0 and x.bits() % 2 == 0)
  }
}

// A number that has exactly this many binary digits.
fn any_number(digits: Int, edit rng: random.Rng) -> Nat {
  Nat.from_bytes(rng.bytes(digits / 8 + 1)).low_bits(digits - 1).add(power_of_two(digits - 1))
}

fn power_of_two(exponent: Int) -> Nat { Nat.from_u64(1).shl(exponent) }

test "no float is nearer to a chance than its nearest, however small the chance is" {
  var rng = random.new(1)
  for exponent in 1..=2099 {
    digits = 1 + rng.below(2100 - exponent)
    expect_nearest(ratio(any_number(digits, edit rng), any_number(digits + exponent, edit rng)))
  }
}

test "nor is any nearer to one chance in a count" (count: u64) {
  expect_nearest(one_in(max(count, 1)))
}

// A division that rounded twice would take a chance that's just off the middle for a tie.
test "a chance at or just off the middle of a gap is rounded once" (seed: u64) {
  var rng = random.new(seed)
  (digits, exponent) = each((54, 54), (54, 200), (54, 1075), (30, 1075), (1, 1075))
  middle = any_number(digits, edit rng).shr(1).shl(1).to_integer().add_int(1).shl(1000)
  expect_nearest(ratio(middle.add_int(each(0, -1, 1)).magnitude, power_of_two(exponent + 1000)))
}

test "known nearest floats" {
  expect impossible().nearest_float().bits() == 0 and one_in(1).nearest_float() == 1.0
  expect one_in(3).nearest_float() == 1.0 / 3.0 and one_in(10).nearest_float() == 0.1
  expect ratio(Nat.from_u64(1), power_of_two(1075)).nearest_float() == 0.0
  expect ratio(Nat.from_u64(3), power_of_two(1076)).nearest_float() == 5e-324
}
