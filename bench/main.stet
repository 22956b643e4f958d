// Times each mode beside the usual scaled fraction. The times include the generator's.
import everyfloat { Bits, Format, Interval, Sampler }
import random

const draws = 20_000_000

// The count of positive results is printed so that the work can't be optimized away.
fn time(name: Str, calls: Int, call: fn() -> F64) {
  start = Clock.monotonic()
  var positive = 0
  for _ in 0..calls { positive += Int(call() > 0.0) }
  nanoseconds = 1e9 * (Clock.monotonic() - start).float_seconds() / F64(calls)
  Console.print("{name.pad_end(36)}{nanoseconds.to_fixed(1).pad_start(9)} ns   {positive} positive")
}

fn time_draws<T: Format + Number>(name: Str, sampler: Sampler<T>) {
  var rng = random.new(1)
  time(name, draws, () => F64(sampler.draw(() => rng.next())))
}

fn time_marked(name: Str, sampler: Sampler<F64>) {
  var rng = random.new(1)
  time(name, 1_000_000, () => sampler.draw(() => rng.next()))
}

fn main() {
  var rng = random.new(1)
  time("scaled fraction", draws, () => -3.0 + 10.0 * rng.float())

  widest = Interval.closed(F64.min_value(), F64.max_value())
  intervals = [
    ("[0, 1)", Interval.closed_open(0.0, 1.0)),
    ("(-3, 7)", Interval.open(-3.0, 7.0)),
    ("all finite", widest),
  ]

  for (name, interval) in intervals {
    time_draws("weighted {name}", interval.weighted())
    time_draws("equally likely {name}", interval.equally_likely())
    time_draws("grid {name}", interval.grid())
  }

  time_draws("weighted F32 (-3, 7)", Interval<F32>.open(-3.0, 7.0).weighted())

  time_marked("cents in [0, 1000000]", Interval.closed(0.0, 1e6).grid_by_step(1, 100))
  time_marked("1000 parts of (-3, 7)", Interval.open(-3.0, 7.0).grid_by_parts(1000))
  time_marked("2^53 parts of all finite", widest.grid_by_parts(1 << 53))

  sampler = widest.weighted()
  var bits = Bits.new(rng.bytes(9 * draws))
  time("weighted from Bits", draws, () => {
    sampler.draw_from(edit bits) catch _ { panic("72 bits a draw is plenty") }
  })

  time("a new interval for each draw", draws, () => {
    fresh = (Interval.open(-3.0, 1.0 + rng.float()).weighted()) catch _ { panic("it isn't empty") }
    fresh.draw(() => rng.next())
  })

  time("a new center for each draw", 1_000_000, () => {
    fresh = (Interval.open_around(rng.float(), 0.1).weighted()) catch _ { panic("it isn't empty") }
    fresh.draw(() => rng.next())
  })

  time("probability, all finite", 10_000, () => {
    sampler.probability(F64.from_bits(rng.next())).nearest_float()
  })
}
