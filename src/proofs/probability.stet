// Why dividing by Euclid's result leaves a fraction in lowest terms.

part of probability

proof fn dividing_by_gcd_reduces(a: Int, b: Int) {
  require a > 0, b >= 0

  spec common = gcd(a, b)
  claim is_reduced(b / common, a / common)

  prove every factor: Whole {
    if factor.value > 1 and (a / common) % factor.value == 0 { (b / common) % factor.value != 0 }
  } by {
    no_factor_is_left(a, b, factor.value)
  }
}

proof fn no_factor_is_left(a: Int, b: Int, factor: Int) {
  require a > 0, b >= 0, factor > 1

  spec common = gcd(a, b)
  claim (a / common) % factor != 0 or (b / common) % factor != 0

  if (a / common) % factor == 0 and (b / common) % factor == 0 {
    gcd_is_greatest(a, b, factor * common, a / common / factor, b / common / factor)
  }
}

// `a` is `m` times the divisor, and `b` is `n` times it.
proof fn gcd_is_greatest(a: Int, b: Int, divisor: Int, m: Int, n: Int) {
  require a > 0, b >= 0, divisor > 0, a == m * divisor, b == n * divisor
  decreases b

  claim divisor <= gcd(a, b)

  if b > 0 { gcd_is_greatest(b, a % b, divisor, n, m - a / b * n) }
}
