// Exact arithmetic on floats, for tests to compare with. It takes nothing from the package but the
// floats' ranks, which src/ranks.tests checks against the machine's own next float.
import big { Integer }
import everyfloat { Format, Interval }

// A float, in units of the smallest positive F64.
pub fn units(x: F64) -> Integer {
  (fraction, exponent) = x.frexp()
  digits = Integer.from_int(Int(fraction.ldexp(53)))
  shift = exponent - 53 + 1074
  if shift >= 0 { digits.shl(shift) } else { digits.shr(-shift) }
}

pub fn floor_div(a: Integer, b: Integer) -> Integer {
  a.div_rounded(b, :floor) else panic("the divisor isn't 0")
}

pub fn ceiling_div(a: Integer, b: Integer) -> Integer { floor_div(a.neg(), b).neg() }

pub fn rank_of<T: Format>(x: T) -> Int { x.rank() else panic("it's a number") }

// The gap between `x` and the next float on the way to `end`, which is 0 if it's there already.
pub fn gap_toward<T: Format + Number>(x: T, end: T) -> Integer {
  neighbor = T.from_rank(rank_of(x) + Int(end > x) - Int(end < x))
  units(F64(neighbor)).sub(units(F64(x))).abs()
}

// The widest gap between two neighboring permitted floats.
pub fn widest_gap<T: Format + Number>(interval: Interval<T>) -> Integer {
  (first, last) = (interval.first(), interval.last())
  (low_gap, high_gap) = (gap_toward(first, last), gap_toward(last, first))
  if low_gap.compare(high_gap) > 0 { low_gap } else { high_gap }
}
