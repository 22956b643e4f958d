#!/bin/sh
# A program that forbids panics can be released whichever of the package's calls it makes. This one
# makes them all, in both formats, on values from outside. So its release proves it for any values.
#
# The package can't just say `must not panic` itself. That would have to be proved for any format
# that meets the trait, and its proofs are for F64 and F32.
. test/support/user_project.sh

cat > src/main.stet <<'END'
must not panic

import local/everyfloat { Bits, Format, Interval, Rounding, Sampler }
import random

data Unplugged {}

fn use_sampler<T: Format + Number>(sampler: Sampler<T>, x: T, n: u64) {
  var rng = random.new(n)
  Console.print("draw {sampler.draw(() => rng.next())}")
  _ = sampler.draw(() => if n == 0 { rng.next() } else { fail Unplugged {} }) catch _ {}

  var bits = Bits.new(n.be_bytes()[..1])
  _ = sampler.draw_from(edit bits) catch problem { Console.print("{problem}") }
  bits.add(rng.bytes(1000))
  Console.print("draw_from {sampler.draw_from(edit bits)} leaves {bits.remaining()}")

  Console.print("count {sampler.count()} of {sampler.interval.count()}")
  if sampler.at(n) is some(found) { Console.print("at {found}") }
  if sampler.step() is some(step) { Console.print("step {step}") }

  chance = sampler.probability(x)
  Console.print("chance {chance} is nearest to {chance.nearest_float()}")
  Console.print("{chance.numerator} in {chance.denominator}, zero: {chance.is_zero()}")
  Console.print("same: {chance == sampler.probability(sampler.interval.first())}")
}

fn use_interval<T: Format + Number>(interval: Interval<T>, x: T, n: u64, m: u64) {
  Console.print("{interval.first()} to {interval.last()}, has: {interval.has(x)}")
  use_sampler(interval.weighted(), x, n)
  for rounding in Rounding.all { use_sampler(interval.weighted(rounding), x, n) }
  use_sampler(interval.equally_likely(), x, n)
  use_sampler(interval.grid(), x, n)
  use_sampler(interval.grid_by_step(n, m), x, n)
  use_sampler(interval.grid_by_parts(m), x, n)
}

fn use_format<T: Format + Number>(a: T, b: T, x: T, n: u64, m: u64) {
  for interval in [
    Interval.closed_open(a, b),
    Interval.closed(a, b),
    Interval.open_closed(a, b),
    Interval.open(a, b),
    Interval.new(:included(a), :excluded(b)),
    Interval.closed_around(a, b),
    Interval.open_around(a, b),
  ] {
    use_interval(interval, x, n, m)
  }
}

fn main() -> u8 {
  args = Env.args()
  [a, b, x] = args.filter_map(arg => arg.to_float()).first_items(3) else return 2
  [n, m] = args.filter_map(arg => arg.to_u64()).last_items(2) else return 2
  use_format(a, b, x, n, m)
  use_format(F32(a), F32(b), F32(x), n, m)
  0
}
END

# A method that's added to the package has to be added above.
methods=$(sed -nE 's/^pub fn (Interval|Sampler|Bits|Probability)\.([a-z0-9_]+).*/\2/p' \
  "$package/everyfloat.stet" "$package"/src/*.stet)
for method in $methods; do
  grep -q "\.$method(" src/main.stet || fail "the program doesn't call $method"
done

stet release -v > log 2>&1 || fail "$(cat log)"
out/main 0 1 0.75 1 10 > printed
expected='chance 2/18014398509481983 is nearest to 1.1102230246251565e-16'
[ "$(grep -m 1 '^chance' printed)" = "$expected" ] || fail "$(cat printed)"
