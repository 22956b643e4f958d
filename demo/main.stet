// A tour of the package. It uses a fixed seed, so it prints the same each time.
import everyfloat { Bits, Interval }
import random

// A scaled fraction is always a multiple of 2^-53, and a third of the weight in [0, 1) isn't.
fn show_skipped_floats(edit rng: random.Rng) {
  unit = Interval.closed_open(0.0, 1.0)
  (weighted, grid) = (unit.weighted(), unit.grid())
  Console.print("[0, 1) has {unit.count()} floats, and a scaled fraction reaches {grid.count()}.")

  draws = List.filled_by(1000, _ => weighted.draw(() => rng.next()))
  skipped = draws.count(x => grid.probability(x).is_zero())
  Console.print("Of 1000 weighted draws, {skipped} were floats that it skips.")
  Console.print("The chance of 0.1 is exactly {weighted.probability(0.1)}.")
}

fn show_modes(edit rng: random.Rng) {
  widest = Interval.closed(F64.min_value(), F64.max_value())
  Console.print("From all finite floats:")
  for (name, sampler) in [
    ("weighted", widest.weighted()),
    ("equally likely", widest.equally_likely()),
    ("on a grid", widest.grid()),
  ] {
    Console.print("  {name}: {sampler.draw(() => rng.next())}")
  }
}

fn show_running_out(edit rng: random.Rng) {
  sampler = Interval<F32>.open(-1.0, 1.0).weighted()
  var bits = Bits.new()
  loop {
    x = sampler.draw_from(edit bits) catch problem {
      Console.print("With {bits.remaining()} bits, {problem}.")
      bits.add(rng.bytes(2))
      continue
    }

    Console.print("The F32 is {x}, with {bits.remaining()} bits to spare.")
    return
  }
}

fn show_refusal() {
  _ = Interval.open(1.0, 1.0 + F64.epsilon()) catch problem {
    Console.print("(1, 1 + epsilon) is refused: {problem}.")
  }
}

fn main() {
  var rng = random.new(2027)
  show_skipped_floats(edit rng)
  show_modes(edit rng)
  show_running_out(edit rng)
  show_refusal()
}
