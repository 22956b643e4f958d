// Marked grids on real intervals, with too many points to list. They're compared with a model in
// big integers, at their ends, around zero and at random positions.
import big { Integer }
import everyfloat { Format, GridRefusal, Interval, Sampler }
import random
import ./support/exact { floor_div, rank_of, units, widest_gap }
import ./support/intervals { between, ends_of_magnitude }

// Mark k is (origin + k * stride) / denominator, for k from `least` to `most`.
data Model { origin: Integer, stride: Integer, denominator: Integer, least: Int, most: Int }

fn units_at<T: Format + Number>(rank: Int) -> Integer { units(F64(T.from_rank(rank))) }

// `big` rounds to an F64. Rounding that again can miss by one F32, so the neighbors are tried too.
fn nearest<T: Format + Number>(numerator: Integer, denominator: Integer) -> Int {
  estimate = numerator.divide_to_float(denominator.shl(1074)) else panic("it's finite")
  if T.fraction_bits == 52 { return rank_of(estimate) }
  var best = rank_of(F32(estimate))
  for rank in [best - 1, best + 1].filter(rank => rank.abs() < T.infinite_rank) {
    errors = [rank, best].map(r => units_at<T>(r).mul(denominator).sub(numerator).abs())
    order = errors[0].compare(errors[1])
    if order < 0 or (order == 0 and rank % 2 == 0) { best = rank }
  }

  best
}

fn rounded<T: Format + Number>(model: Model, k: Int) -> Int {
  nearest<T>(model.origin.add(model.stride.mul_int(k)), model.denominator)
}

// The least k whose mark rounds to this rank or a higher one, by bisection.
fn search<T: Format + Number>(model: Model, rank: Int) -> Int {
  var low = model.least, high = model.most + 1
  while low < high {
    middle = low + (high - low) / 2
    if rounded<T>(model, middle) >= rank { high = middle } else { low = middle + 1 }
  }

  low
}

fn expect_model<T: Format + Number>(grid: Sampler<T>, model: Model, edit rng: random.Rng) {
  (first, last) = (rank_of(grid.interval.first()), rank_of(grid.interval.last()))
  var start = search<T>(model, first), end = search<T>(model, last + 1)
  while start + 1 < end and rounded<T>(model, start + 1) == first { start += 1 }
  while start + 1 < end and rounded<T>(model, end - 2) == last { end -= 1 }
  count = end - start
  expect grid.count() == u64(count) and grid.at(u64(count)) is none

  for center in [start, end - 1, search<T>(model, 0), start + rng.below(count)] {
    for k in max(center - 1, start)..min(center + 2, end) {
      rank = rounded<T>(model, k)
      expect grid.at(u64(k - start))?.rank() == rank
      expect "{grid.probability(T.from_rank(rank))}" == "1/{count}"
      if k + 1 < end {
        expect rounded<T>(model, k + 1) > rank
        is_point = rounded<T>(model, k + 1) == rank + 1
        expect grid.probability(T.from_rank(rank + 1)).is_zero() != is_point
      }
    }
  }

  expect grid.draw(() => u64(0)) == grid.at(0)
  expect not grid.probability(grid.draw(() => rng.next())).is_zero()
  if count == 1 { expect grid.step() is none }
  if count > 2 {
    expect grid.step()?.rank() == nearest<T>(model.stride, model.denominator)
  }
}

fn expect_refusal_or_model<T: Format + Number>(
  interval: Interval<T>,
  model: Model,
  make: fn() -> Sampler<T> fails GridRefusal,
  edit rng: random.Rng,
) {
  (first, last) = (rank_of(interval.first()), rank_of(interval.last()))
  if model.stride.compare(widest_gap(interval).mul(model.denominator)) < 0 {
    expect make() fails :too_fine
  } else if search<T>(model, first) == search<T>(model, last + 1) {
    expect make() fails :no_point
  } else {
    expect_model(make(), model, edit rng)
  }
}

// A divisor of a length, given the greatest that isn't too fine. It's that one, the next, or a
// smaller one with any number of digits.
fn any_divisor(greatest: Integer, edit rng: random.Rng) -> u64 {
  word = max(greatest.magnitude.to_u64() else u64.max_value(), 1)
  match rng.below(4) {
    0 => word
    1 => word.saturating_add(1)
    else => 1 + ((rng.next() % word) >> rng.below(word.bit_width()))
  }
}

fn expect_any_parts<T: Format + Number>(edit rng: random.Rng) {
  (low, high) = ends_of_magnitude(T.from_rank(0), T.from_rank(T.infinite_rank - 1), edit rng)
  interval = between(low, high, has_low: rng.below(2) == 0, has_high: rng.below(2) == 0)
  stride = units(F64(high)).sub(units(F64(low)))
  n = any_divisor(floor_div(stride, widest_gap(interval)), edit rng)
  denominator = Integer.from_i128(n)
  model = Model {
    origin: units(F64(low)).mul(denominator),
    stride,
    denominator,
    least: 0,
    most: Int(n),
  }

  expect_refusal_or_model(interval, model, () => interval.grid_by_parts(n), edit rng)
}

fn expect_any_step<T: Format + Number>(least: T, most: T, edit rng: random.Rng) {
  (low, high) = ends_of_magnitude(least, most, edit rng)
  interval = between(low, high, has_low: rng.below(2) == 0, has_high: rng.below(2) == 0)
  p = max(rng.next() >> rng.below(64), 1)
  stride = Integer.from_i128(p).shl(1074)
  q = any_divisor(floor_div(stride, widest_gap(interval)), edit rng)
  (origin, denominator) = (Integer.from_int(0), Integer.from_i128(q))
  model = Model { origin, stride, denominator, least: -(1 << 55), most: 1 << 55 }
  expect_refusal_or_model(interval, model, () => interval.grid_by_step(p, q), edit rng)
}

test "grids by parts match the model, in any interval" (seed: u64) {
  var rng = random.new(seed)
  expect_any_parts<F64>(edit rng)
  expect_any_parts<F32>(edit rng)
}

// No step has a point but 0 below these limits, and every step is too fine above them.
test "grids by step match the model, in any interval" (seed: u64) {
  var rng = random.new(seed)
  expect_any_step<F64>(1e-20, 1e36, edit rng)
  expect_any_step<F32>(1e-20, 1e27, edit rng)
}
