// Exact arithmetic on floats, for tests to compare with. It shares no code with the package.
import big { Integer }

// A float, in units of the smallest positive F64.
pub fn units(x: F64) -> Integer {
  (fraction, exponent) = x.frexp()
  digits = Integer.from_int(Int(fraction.ldexp(53)))
  shift = exponent - 53 + 1074
  if shift >= 0 { digits.shl(shift) } else { digits.shr(-shift) }
}

pub fn floor_div(a: Integer, b: Integer) -> Integer {
  a.div_rounded(b, :floor) else panic("the divisor isn't 0")
}

pub fn ceiling_div(a: Integer, b: Integer) -> Integer { floor_div(a.neg(), b).neg() }
