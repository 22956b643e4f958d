// Which marks a caller asks for, and which floats they round to. This is only for claims. It shares
// no code with marks.stet.
import ./integers { Whole }
import ./ranks { Ranked }
import ./rounding { rounds_to }
import ./values { one, value_of }

// Mark k is (origin + k * stride) / denominator. If there's a last k, the first is 0.
pub spec data Line { origin: Int, stride: Int, denominator: Int, last_k: Int? }

pub spec fn line_by_step<T: Ranked>(numerator: Int, denominator: Int) -> Line {
  Line { origin: 0, stride: numerator * one<T>(), denominator, last_k: none }
}

// `low` and `high` are ranks.
pub spec fn line_by_parts<T: Ranked>(low: Int, high: Int, n: Int) -> Line {
  stride = value_of<T>(high) - value_of<T>(low)
  Line { origin: value_of<T>(low) * n, stride, denominator: n, last_k: n }
}

pub spec fn Line.has(self, k: Int) -> Bool {
  if @last_k is some(n) { 0 <= k <= n } else { true }
}

pub spec fn mark_rounds_to<T: Ranked>(line: Line, k: Int, rank: Int) -> Bool {
  opaque

  rounds_to<T>(line.origin + k * line.stride, line.denominator, rank)
}

// Whether any mark rounds to this rank.
pub spec fn is_hit<T: Ranked>(line: Line, rank: Int) -> Bool {
  opaque

  any k: Whole { line.has(k.value) and mark_rounds_to<T>(line, k.value, rank) }
}
