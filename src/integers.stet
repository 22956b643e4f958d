// Arithmetic on whole numbers of any size, where `big`'s own won't do for a proof.
//
// The package proves that it never panics, and `big` doesn't promise enough for that. Its `mul` and
// its usual divisions recurse, so they might run out of stack, and its `gcd` claims nothing of its
// result.
import big { Integer, Nat }

// For a claim about every whole number, or about any. `Int` would only cover 64 bits there.
pub spec data Whole { value: Int }

pub fn times(n: Integer, factor: u64) -> Integer {
  claim result.value() == n.value() * factor

  if Int.of(factor) is some(small) { return n.mul_int(small) }
  n.shl(63).add(n.mul_int(Int(factor - (1 << 63))))
}

// Divides, and rounds down.
pub fn divided(n: Nat, divisor: Nat) -> Nat {
  require not divisor.is_zero()

  division = n.long_div_rem(divisor) else panic("the divisor isn't 0")
  division.quotient
}

// Divides, and rounds up.
pub fn ceiling_div(n: Integer, divisor: Nat) -> Integer {
  require not divisor.is_zero()

  claim result.value() == ceiling(n.value(), divisor.value())

  division = n.magnitude.long_div_rem(divisor) else panic("the divisor isn't 0")
  proof ceiling_by_magnitude(n.magnitude.value(), divisor.value())
  rounds_up = not n.negative and not division.remainder.is_zero()
  Integer.from_sign_and_magnitude(n.negative, division.quotient).add_int(Int(rounds_up))
}

pub spec fn ceiling(n: Int, divisor: Int) -> Int {
  if divisor > 0 { n.ceil_div(divisor) } else { 0 }
}

proof fn ceiling_by_magnitude(n: Int, divisor: Int) {
  require n >= 0, divisor > 0

  claim ceiling(n, divisor) == n / divisor + Int(n % divisor != 0)
  claim ceiling(-n, divisor) == -(n / divisor)
}

// The greatest common divisor, by Euclid's algorithm.
pub fn common_factor(a: Nat, b: Nat) -> Nat {
  claim terminates
  claim result.value() == gcd(a.value(), b.value())

  var dividend = copy a, divisor = copy b
  loop {
    invariant gcd(dividend.value(), divisor.value()) == gcd(a.value(), b.value())
    decreases divisor.value()

    division = dividend.long_div_rem(divisor) else return dividend
    dividend = replace(edit divisor, take division.remainder)
  }
}

pub spec fn gcd(a: Int, b: Int) -> Int {
  require a >= 0, b >= 0
  decreases b

  claim result >= 0
  claim if a > 0 or b > 0 { result > 0 and a % result == 0 and b % result == 0 }

  if b == 0 { a } else { gcd(b, a % b) }
}
