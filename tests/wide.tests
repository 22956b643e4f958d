// Weighted draws from real intervals that are far too wide to try every sequence of bits. These
// tests work backward: they choose a result, spell out the bits that should lead to it with plain
// arithmetic, and expect that draw. How many bits that takes also shows how likely it is.
import big { Integer }
import everyfloat { Format, Interval }
import random
import ./exact { ceiling_div, floor_div, units }
import ./spelled { expect_path }

// The binary digits of `n`, which has to fit in `width` of them.
fn binary(n: Integer, width: Int) -> Text {
  if width == 0 { "" } else { n.to_radix(2).pad_start(width, '0') }
}

// The bits that put the real number in the gap above `x`. `next` steps a float toward another.
fn path_to_gap(low: F64, high: F64, x: F64, next: fn(F64, F64) -> F64) -> Text {
  cell_size = units(max(next(low, high) - low, high - next(high, low)))
  first_cell = floor_div(units(low), cell_size)
  count = ceiling_div(units(high), cell_size).sub(first_cell)
  needed = count.sub_int(1).magnitude.bit_length()
  width = if count.magnitude.count_ones() == 1 { needed } else { needed + 4 }
  choice = ceiling_div(floor_div(units(x), cell_size).sub(first_cell).shl(width), count)

  gap = units(next(x, high) - x)
  inner = units(min(x.abs(), next(x, high).abs()))
  within_cell = inner.sub(floor_div(inner, cell_size).mul(cell_size))
  depth = cell_size.magnitude.bit_length() - gap.magnitude.bit_length()
  binary(choice, width) + binary(floor_div(within_cell, gap), depth)
}

fn expect_gap<T: Format + Number>(floats: [T], next: fn(F64, F64) -> F64) {
  sorted = floats.sorted_by(x => F64(x))
  (low, x, high) = (F64(sorted[0]), F64(sorted[1]), F64(sorted[2]))
  if x == high { return }
  interval = Interval.closed(sorted[0], sorted[2])
  path = path_to_gap(low, high, x, next)
  if not path.is_empty() {
    expect_path(interval.weighted(:down), path, x)
    expect_path(interval.weighted(:up), path, next(x, high))
  }

  expect_path(interval.weighted(), path + "0", x)
  expect_path(interval.weighted(), path + "1", next(x, high))

  // Half of the gap on each side of x, out of the whole interval.
  chance = interval.weighted().probability(sorted[1])
  both_gaps = units(next(x, high)).sub(units(next(x, low)))
  twice_whole = units(high).sub(units(low)).shl(1)
  expect chance.numerator.mul(twice_whole.magnitude) == chance.denominator.mul(both_gaps.magnitude)
}

fn next_f64(x: F64, toward: F64) -> F64 { x.nextafter(toward) }
fn next_f32(x: F64, toward: F64) -> F64 { F64(F32(x).nextafter(F32(toward))) }

test "any float of any interval is reached by the right number of bits" (seed: u64) {
  var rng = random.new(seed)
  f64s = List.filled_by(3, _ => F64.from_bits(rng.next()))
  f32s = List.filled_by(3, _ => F32.from_bits(u32.wrap(rng.next())))
  if f64s.all(x => x.is_finite()) { expect_gap(f64s, next_f64) }
  if f32s.all(x => x.is_finite()) { expect_gap(f32s, next_f32) }
}

const landmarks = [0.0, 5e-324, -5e-324, F64.smallest_normal(), -0.1, 1.0, 3.0, -1.0, 1e300]

test "so are the landmarks, even in a range that's too wide to subtract" {
  end = each(F64.max_value(), 1.0)
  expect_gap([-end, each(landmarks), end], next_f64)
  expect_gap([0.0, each(landmarks), end], next_f64)
}
