// A draw never gives up. After any number of rejected attempts, the next bits choose the float just
// as they would have at the start. There's a test for each reason that bits are rejected.
import everyfloat { Bits, Interval, OutOfBits, Sampler }
import ./support/generators { Unplugged }
import ./support/spelled { bytes_of, expect_path }

const epsilon = F64.epsilon()

// `rejected` is the bits of one attempt. Each of `accepted` is another's, with what it draws.
fn expect_patience(sampler: Sampler<F64>, rejected: Str, accepted: [(Text, F64)]) {
  run = rejected.repeat(each(0, 1, 2, 21, 300, 70_000))
  var bits = Bits.new(bytes_of(run)[..run.size / 8])
  expect sampler.draw_from(edit bits) fails OutOfBits {}
  expect bits.remaining() == run.size / 8 * 8

  for (digits, result) in accepted {
    expect_path(sampler, run + digits, result, piece_size: 1 + run.size / 32)
  }
}

// Six bits choose one of three, and 64 isn't a multiple of 3, so one pattern is left over.
const left_over = "010101"

test "a run of left-over patterns is passed over, with equal chances and on a grid" {
  interval = Interval.closed(1.0, 1.0 + 2.0 * epsilon)
  sampler = if each(true, false) { interval.equally_likely() } else { interval.grid() }
  expect_patience(sampler, left_over, [
    ("010100", 1.0),
    ("010110", 1.0 + epsilon),
    ("111111", 1.0 + 2.0 * epsilon),
  ])
}

test "a run of left-over patterns is passed over on a grid by step or by parts" {
  interval = Interval.closed(0.1, 0.3)
  sampler = if each(true, false) { interval.grid_by_step(1, 10) } else { interval.grid_by_parts(2) }
  expect_patience(sampler, left_over, [("010100", 0.1), ("010110", 0.2), ("111111", 0.3)])
}

test "a run of left-over patterns is passed over in a weighted draw" {
  sampler = Interval.closed(1.0, 1.0 + 3.0 * epsilon).weighted(:up)
  expect_patience(sampler, left_over, [("010100", 1.0 + epsilon), ("111111", 1.0 + 3.0 * epsilon)])
}

// There are two cells, and the low half of the first is outside the interval.
test "a run of real numbers outside the interval is passed over" {
  sampler = Interval.closed(1.0 - epsilon / 2.0, 1.0 + epsilon).weighted(:down)
  expect_patience(sampler, "00", [("01", 1.0 - epsilon / 2.0), ("1", 1.0)])
}

// Two bits choose one of four gaps, and the third chooses a side of it.
test "a run of real numbers that round to an excluded end is passed over" {
  sampler = Interval.open(1.0, 1.0 + 4.0 * epsilon).weighted()
  expect_patience(sampler, each("000", "111"), [
    ("001", 1.0 + epsilon),
    ("011", 1.0 + 2.0 * epsilon),
    ("110", 1.0 + 3.0 * epsilon),
  ])
}

test "bits that would round to an excluded end are passed over" {
  sampler = Interval.closed_open(1.0, 2.0).weighted()

  // 53 ones round up to 2, and the next 53 bits choose the middle.
  var bits = Bits.new(concat([[0xff; 6], [0b11111_100], [0; 7]]))
  expect sampler.draw_from(edit bits) == 1.5
  expect bits.remaining() == 6
}

test "a generator that fails after a long run of rejected bits fails the draw" {
  sampler = Interval.closed_open(1.0, 2.0).weighted()
  var words = 0
  expect sampler.draw(() => {
    if words == 10_000 { fail Unplugged {} }
    words += 1
    u64.max_value()
  }) fails Unplugged {}
}
