// What a sampler reports, for intervals of any width and with any kind of ends. Its count, its step
// and its probabilities are compared with a model in big integers.
import big { Integer, Nat }
import everyfloat { Format, Interval, Probability, Rounding }
import random
import ./support/exact { ceiling_div, floor_div, gap_toward, rank_of, units, widest_gap }
import ./support/intervals { any_distance, between, ends_apart, kinds_of_ends }

data Example<T: Format + Number> { low: T, high: T, interval: Interval<T> }

fn expect_chance(chance: Probability, part: Integer, whole: Integer) {
  expect chance.numerator.mul(whole.magnitude) == chance.denominator.mul(part.magnitude)
  expect chance.numerator.gcd(chance.denominator).to_u64() == 1
}

// The floats to ask about: those at and around each of the anchors and zero, and their opposites.
fn probes<T: Format + Number>(anchors: [T]) -> List<T> {
  centers = anchors.map(x => rank_of(x)) + [0, 1 << T.fraction_bits]
  centers
    .flat_map(center => [-999, -2, -1, 0, 1, 2, 512].map(offset => center + offset))
    .filter(rank => rank.abs() < T.infinite_rank)
    .flat_map(rank => [T.from_rank(rank), T.from_rank(-rank)])
}

// Twice the length of the interval's real numbers that round to `x`.
fn twice_share<T: Format + Number>(example: Example<T>, rounding: Rounding, x: T) -> Integer {
  (below, above) = (gap_toward(x, example.low), gap_toward(x, example.high))
  match rounding {
    :nearest => below.add(above)
    :down => above.mul_int(2)
    :up => below.mul_int(2)
  }
}

fn expect_weighted<T: Format + Number>(example: Example<T>, rounding: Rounding, floats: [T]) {
  Example { low, high, interval } = example
  sampler = interval.weighted(rounding)
  var whole = units(F64(high)).sub(units(F64(low))).mul_int(2), count = interval.count()
  for end in [low, high] {
    share = twice_share(example, rounding, end)
    if not interval.has(end) { whole = whole.sub(share) } else if share.is_zero() { count -= 1 }
  }

  expect sampler.count() == count and sampler.step() is none
  for x in floats {
    part = if interval.has(x) { twice_share(example, rounding, x) } else { Integer.from_int(0) }
    expect_chance(sampler.probability(x), part, whole)
  }
}

fn expect_equal<T: Format + Number>(interval: Interval<T>, floats: [T]) {
  sampler = interval.equally_likely()
  expect sampler.count() == interval.count() and sampler.step() is none
  for x in floats {
    part = Integer.from_int(Int(interval.has(x)))
    expect_chance(sampler.probability(x), part, Integer.from_i128(interval.count()))
  }
}

fn expect_finest_grid<T: Format + Number>(interval: Interval<T>, floats: [T]) {
  (first, last, sampler) = (interval.first(), interval.last(), interval.grid())
  step = widest_gap(interval)
  count = floor_div(units(F64(last)), step).sub(ceiling_div(units(F64(first)), step)).add_int(1)
  expect sampler.step() is some(reported) and units(F64(reported)) == step
  expect Integer.from_i128(sampler.count()) == count
  for x in floats {
    is_point = interval.has(x) and floor_div(units(F64(x)), step).mul(step) == units(F64(x))
    expect_chance(sampler.probability(x), Integer.from_int(Int(is_point)), count)
  }
}

// There have to be two floats between `low` and `high`. everyfloat.tests has the shorter intervals.
fn expect_reports<T: Format + Number>(low: T, high: T, edit rng: random.Rng) {
  for (has_low, has_high) in kinds_of_ends {
    interval = between(low, high, has_low, has_high)
    grid = interval.grid()
    floats = probes([
      low,
      high,
      grid.step() else panic("two floats make two points"),
      grid.draw(() => rng.next()),
      interval.equally_likely().draw(() => rng.next()),
    ])

    for rounding in Rounding.all {
      expect_weighted(Example { low, high, interval }, rounding, floats)
    }

    expect_equal(interval, floats)
    expect_finest_grid(interval, floats)
  }
}

test "known chances in the unit interval" {
  closed = Interval.closed(0.0, 1.0).weighted()
  expect "{closed.probability(1.0)}" == "1/{1 << 54}"
  expect "{closed.probability(0.5)}" == "3/{1 << 55}"
  expect closed.probability(0.0).denominator.bit_length() == 1076
  expect closed.probability(-0.0) == closed.probability(0.0)
  expect closed.probability(each(-5e-324, 1.5, F64.infinity(), F64.nan())).is_zero()

  half_open = Interval.closed_open(0.0, 1.0)
  expect half_open.weighted().probability(1.0).is_zero()
  expect "{half_open.weighted().probability(0.75)}" == "2/{(1 << 54) - 1}"
  expect half_open.weighted(:down).probability(5e-324).nearest_float() == 5e-324
}

test "the smallest float has a chance among all finite floats, though it's nearest to 0" {
  sampler = Interval.closed(F64.min_value(), F64.max_value()).weighted()
  chance = sampler.probability(5e-324)
  expect chance.numerator == Nat.from_u64(1)
  expect chance.denominator == Nat.from_u64((1 << 53) - 1).shl(2046)
  expect not chance.is_zero() and chance.nearest_float() == 0.0
  expect sampler.probability(0.0) == chance
}

test "the counts of the unit interval's samplers" {
  unit = Interval.closed(0.0, 1.0)
  expect unit.weighted().count() == (1023 << 52) + 1
  expect unit.weighted(each(Rounding.down, :up)).count() == 1023 << 52
  expect unit.equally_likely().count() == (1023 << 52) + 1
  expect unit.grid().count() == (1 << 53) + 1
}

const f64_ends = [F64.min_value(), -1.0, -0.1, -5e-324, 0.0, 1e-310, 1.0, 3.0, F64.max_value()]
const f32_ends = [F32.min_value(), -1.0, -0.1, -1e-45, 0.0, 1e-40, 1.0, 3.0, F32.max_value()]

test "reports match the model, between any two landmarks" {
  high = each(1..f64_ends.size)
  low = each(0..high)
  var rng = random.new(1)
  if rank_of(f64_ends[low]) + 3 <= rank_of(f64_ends[high]) {
    expect_reports(f64_ends[low], f64_ends[high], edit rng)
    expect_reports(f32_ends[low], f32_ends[high], edit rng)
  }
}

fn expect_any_reports<T: Format + Number>(edit rng: random.Rng) {
  distance = max(any_distance(T.infinite_rank - 1, edit rng), 3)
  (low, high) = ends_apart<T>(distance, edit rng)
  expect_reports(low, high, edit rng)
}

test "reports match the model, in any interval" (seed: u64) {
  var rng = random.new(seed)
  expect_any_reports<F64>(edit rng)
  expect_any_reports<F32>(edit rng)
}
