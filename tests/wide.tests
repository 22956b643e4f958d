// Draws from real intervals that are far too wide to try every sequence of bits. These
// tests work backward: they choose a result, spell out the bits that should lead to it with plain
// arithmetic, and expect that draw. How many bits that takes also shows how likely it is.
import big { Integer }
import everyfloat { Format, Interval, Sampler }
import random
import ./support/exact { ceiling_div, floor_div, rank_of, units }
import ./support/intervals { ends_apart }
import ./support/spelled { expect_path }

// The binary digits of `n`, which has to fit in `width` of them.
fn binary(n: Integer, width: Int) -> Text {
  if width == 0 { "" } else { n.to_radix(2).pad_start(width, '0') }
}

// How many bits choose one of `count` alternatives.
fn choice_width(count: Integer) -> Int {
  needed = count.sub_int(1).magnitude.bit_length()
  if count.magnitude.count_ones() == 1 { needed } else { min(needed + 4, 64) }
}

// The first bits that choose the alternative with `index` others below it.
fn path_to_choice(index: Integer, count: Integer) -> Text {
  width = choice_width(count)
  binary(ceiling_div(index.shl(width), count), width)
}

// Bits that choose nothing: those just after the lowest alternative's share. A power of two leaves
// no pattern over, so its path is empty.
fn path_to_left_over(count: Integer) -> Text {
  if count.magnitude.count_ones() == 1 { return "" }
  width = choice_width(count)
  binary(floor_div(Integer.from_int(1).shl(width), count), width)
}

fn cell_size_of(low: F64, high: F64, next: fn(F64, F64) -> F64) -> Integer {
  units(max(next(low, high) - low, high - next(high, low)))
}

fn cell_count(low: F64, high: F64, cell_size: Integer) -> Integer {
  ceiling_div(units(high), cell_size).sub(floor_div(units(low), cell_size))
}

// The bits that put the real number in the gap above `x`. `next` steps a float toward another.
fn path_to_gap(low: F64, high: F64, x: F64, next: fn(F64, F64) -> F64) -> Text {
  cell_size = cell_size_of(low, high, next)
  first_cell = floor_div(units(low), cell_size)
  count = cell_count(low, high, cell_size)
  to_cell = path_to_choice(floor_div(units(x), cell_size).sub(first_cell), count)

  above = next(x, F64.infinity())
  gap = units(above - x)
  inner = units(min(x.abs(), above.abs()))
  within_cell = inner.sub(floor_div(inner, cell_size).mul(cell_size))
  depth = cell_size.magnitude.bit_length() - gap.magnitude.bit_length()
  to_cell + binary(floor_div(within_cell, gap), depth)
}

fn expect_gap<T: Format + Number>(floats: [T], next: fn(F64, F64) -> F64) {
  sorted = floats.sorted_by(x => F64(x))
  (low, x, high) = (F64(sorted[0]), F64(sorted[1]), F64(sorted[2]))
  if x == high { return }
  interval = Interval.closed(sorted[0], sorted[2])
  path = path_to_gap(low, high, x, next)
  if not path.is_empty() {
    expect_path(interval.weighted(:down), path, x)
    expect_path(interval.weighted(:up), path, next(x, high))
  }

  expect_path(interval.weighted(), path + "0", x)
  expect_path(interval.weighted(), path + "1", next(x, high))

  // Half of the gap on each side of x, out of the whole interval.
  chance = interval.weighted().probability(sorted[1])
  both_gaps = units(next(x, high)).sub(units(next(x, low)))
  twice_whole = units(high).sub(units(low)).shl(1)
  expect chance.numerator.mul(twice_whole.magnitude) == chance.denominator.mul(both_gaps.magnitude)
}

fn next_f64(x: F64, toward: F64) -> F64 { x.nextafter(toward) }
fn next_f32(x: F64, toward: F64) -> F64 { F64(F32(x).nextafter(F32(toward))) }

test "any float of any interval is reached by the right number of bits" (seed: u64) {
  var rng = random.new(seed)
  f64s = List.filled_by(3, _ => F64.from_bits(rng.next()))
  f32s = List.filled_by(3, _ => F32.from_bits(u32.wrap(rng.next())))
  if f64s.all(x => x.is_finite()) { expect_gap(f64s, next_f64) }
  if f32s.all(x => x.is_finite()) { expect_gap(f32s, next_f32) }
}

const landmarks = [0.0, 5e-324, -5e-324, F64.smallest_normal(), -0.1, 1.0, 3.0, -1.0, 1e300]

test "so are the landmarks, even in a range that's too wide to subtract" {
  end = each(F64.max_value(), 1.0)
  expect_gap([-end, each(landmarks), end], next_f64)
  expect_gap([0.0, each(landmarks), end], next_f64)
}

// These paths can be hundreds of bytes long, so each is given all at once.
fn expect_draw<T: Format + Number>(sampler: Sampler<T>, path: Str, result: F64) {
  expect_path(sampler, path, result, piece_size: 1 + path.size)
}

// The real numbers that round to an excluded end, or that lie just past an end, draw nothing. They
// aren't given to the nearest permitted float, which still gets its own.
fn expect_open_ends<T: Format + Number>(floats: [T], next: fn(F64, F64) -> F64) {
  sorted = floats.sorted_by(x => F64(x))
  (low, x, high) = (F64(sorted[0]), F64(sorted[1]), F64(sorted[2]))
  (first, last) = (next(low, high), next(high, low))
  if not (first <= x < last) { return }
  interval = Interval.open(sorted[0], sorted[2])
  lowest = path_to_gap(low, high, low, next)
  inner = path_to_gap(low, high, x, next)
  highest = path_to_gap(low, high, last, next)
  expect_draw(interval.weighted(), lowest + "1", first)
  expect_draw(interval.weighted(), highest + "0", last)
  expect_draw(interval.weighted(), lowest + "0" + highest + "1" + inner + "0", x)
  expect_draw(interval.weighted(:down), highest, last)
  expect_draw(interval.weighted(:down), lowest + inner, x)
  expect_draw(interval.weighted(:up), lowest, first)
  expect_draw(interval.weighted(:up), highest + inner, next(x, high))

  cell_size = cell_size_of(low, high, next)
  left_over = path_to_left_over(cell_count(low, high, cell_size))
  expect_draw(interval.weighted(), left_over + inner + "0", x)

  // Only an end that's not at the edge of a cell has real numbers past it that can be chosen.
  for (end, outside) in [(low, next(low, -F64.infinity())), (high, high)] {
    if floor_div(units(end), cell_size) == ceiling_div(units(end), cell_size) { continue }
    path = path_to_gap(low, high, outside, next) + inner
    closed = Interval.closed(sorted[0], sorted[2])
    expect_draw(closed.weighted(), path + "0", x)
    expect_draw(closed.weighted(:down), path, x)
    expect_draw(closed.weighted(:up), path, next(x, high))
  }
}

// A left-over pattern draws nothing, so the same bits draw `result` with or without one before
// them.
fn expect_choice<T: Format + Number>(sampler: Sampler<T>, index: Integer, result: F64) {
  count = Integer.from_i128(sampler.count())
  expect index.magnitude.to_u64() is some(position)
    and sampler.at(position) is some(x)
    and F64(x) == result

  path = path_to_choice(index, count)
  expect_path(sampler, path, result)
  expect_path(sampler, path_to_left_over(count) + path, result)
}

// With equal chances and on a grid, the nth alternative is the nth float that can be drawn.
fn expect_in_order<T: Format + Number>(floats: [T]) {
  [low, x, high] = floats.sorted_by(x => F64(x)) else panic("there are three")
  if low == high { return }
  interval = Interval.closed(low, high)
  index = Integer.from_i128(Interval.closed(low, x).count() - 1)
  expect_choice(interval.equally_likely(), index, F64(x))

  grid = interval.grid()
  step = F64(grid.step() else panic("two floats make two points"))
  first_point = ceiling_div(units(F64(low)), units(step))
  steps = floor_div(units(F64(x)), units(step))
  if steps.compare(first_point) < 0 { return }
  point = F64(steps.to_int() else panic("it has at most 54 digits")) * step
  expect_choice(grid, steps.sub(first_point), point)
}

test "in any interval, no float gets the bits of another, or of an excluded end" (seed: u64) {
  var rng = random.new(seed)
  f64s = List.filled_by(3, _ => F64.from_bits(rng.next()))
  f32s = List.filled_by(3, _ => F32.from_bits(u32.wrap(rng.next())))
  if f64s.all(x => x.is_finite()) {
    expect_open_ends(f64s, next_f64)
    expect_in_order(f64s)
  }

  if f32s.all(x => x.is_finite()) {
    expect_open_ends(f32s, next_f32)
    expect_in_order(f32s)
  }
}

test "nor does any among the landmarks" {
  end = each(F64.max_value(), 1.0)
  floats = [each(-end, 0.0), each(landmarks), end]
  expect_open_ends(floats, next_f64)
  expect_in_order(floats)
}

// Three floats, with from 2^digits to twice as many gaps between the lowest and the highest.
fn floats_apart<T: Format>(digits: Int, edit rng: random.Rng) -> List<T> {
  distance = (1 << digits) + rng.below(1 << digits)
  (low, high) = ends_apart<T>(distance, edit rng)
  [low, T.from_rank(rank_of(low) + rng.below(distance)), high]
}

// Floats that are picked at random are nearly always many exponents apart.
test "the bits lead to the right float in intervals of every length" (seed: u64) {
  var rng = random.new(seed)
  for digits in 0..62 {
    f64s = floats_apart<F64>(digits, edit rng)
    expect_gap(f64s, next_f64)
    expect_open_ends(f64s, next_f64)
    expect_in_order(f64s)
  }

  for digits in 0..30 {
    f32s = floats_apart<F32>(digits, edit rng)
    expect_gap(f32s, next_f32)
    expect_open_ends(f32s, next_f32)
    expect_in_order(f32s)
  }
}
