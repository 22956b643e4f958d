import random

// These are divided by the machine, which rounds the same way.
test "a quotient of two floats is rounded as their division is" (seed: u64) {
  var rng = random.new(seed)
  for _ in 0..20 {
    expect_quotient(F64.from_bits(rng.next()), F64.from_bits(rng.next() >> 1), 1074)
    (a, b) = (u32.wrap(rng.next()), u32.wrap(rng.next()))
    expect_quotient(F32.from_bits(a), F32.from_bits(b >> 1), 149)
  }
}

fn expect_quotient<T: Ranked + Number + Float>(a: T, b: T, scale_of_one: Size) {
  if not F64(a).is_finite() or not F64(b).is_finite() or F64(b) == 0.0 { return }
  (numerator, denominator) = (value(a).shl(scale_of_one), value(b).magnitude)
  expect (a / b).rank() == nearest_rank<T>(numerator, denominator)
}

fn value<T: Ranked>(x: T) -> Integer { exact_value<T>(x.rank() else panic("it's a number")) }

// Tries the middle of the gap below `rank`, and the numbers just to each side of it.
fn expect_switch<T: Ranked>(rank: Rank, denominator: u64) {
  middle = exact_value<T>(rank - 1).add(exact_value<T>(rank)).mul(Integer.from_i128(denominator))
  twice = Nat.from_u64(denominator).shl(1)
  expect nearest_rank<T>(middle.sub_int(1), twice) == rank - 1
  expect nearest_rank<T>(middle, twice) == if rank % 2 == 0 { rank } else { rank - 1 }
  expect nearest_rank<T>(middle.add_int(1), twice) == rank

  least = threshold<T>(rank, denominator)
  expect nearest_rank<T>(least, twice) == rank
  expect nearest_rank<T>(least.sub_int(1), twice) == rank - 1
}

fn expect_switches<T: Ranked>(denominator: u64) {
  for exponent in [0, 1, 2, 3, 100, T.infinite_rank >> T.fraction_bits] {
    for offset in -2..=2 {
      rank = min((exponent << T.fraction_bits) + offset, T.infinite_rank)
      expect_switch<T>(rank, denominator)
      expect_switch<T>(1 - rank, denominator)
    }
  }
}

test "a tie goes to the even float, at zero, at infinity and where the gaps change" {
  denominator = each(u64(1), 3, 1 << 63, u64.max_value())
  expect_switches<F64>(denominator)
  expect_switches<F32>(denominator)
}
