// Checks distributions exactly, by trying every sequence of bits that an attempt can read. A draw
// repeats attempts until one is accepted, so its chances are in proportion to an attempt's.
import big { Nat }
import ./src/probability { ratio }
import ./tests/support/intervals { between, kinds_of_ends }

// A format that's small enough to try all of its intervals. It has 2^digits subnormal floats from 0
// up, and then as many floats for each of its exponents.
data Tiny<digits, exponents> { position: Int }

Tiny<digits, exponents> is Ranked {
  fraction_bits = digits
  infinite_rank = (exponents + 1) << digits

  fn rank(self) -> Rank? { @position }
  fn from_rank(rank: Rank) -> Tiny<digits, exponents> { Tiny { position: rank } }
}

// This has so many exponents that choosing a small one takes several reads.
type Wide = Tiny<1, 6>
type Precise = Tiny<2, 3>

// The answer that a read was given.
data Answer { value: u64, width: Width }

// No attempt in these tests reads this many bits.
const longest_attempt = 48

// For each rank, how many of the sequences of `longest_attempt` bits lead to it.
fn outcomes<T: Ranked>(sampler: Sampler<T>) -> Map<Int, Int> {
  var weights = Map<Int, Int>(), answers = List<Answer>()
  loop {
    var reads = 0, bits_read = 0
    outcome = sampler.attempt(width => {
      if reads == answers.size { answers.push(Answer { value: 0, width }) }
      reads += 1
      bits_read += width
      answers[reads - 1].value
    })

    if outcome is some(rank) {
      weights.get_or_insert(rank, 0) += 1 << (longest_attempt - bits_read)
    }

    // The answers move on as an odometer does.
    while answers.last() is some(last) and last.value + 1 == 1 << last.width { _ = answers.pop() }
    if answers.is_empty() { return weights }
    answers[answers.size - 1].value += 1
  }
}

fn share_of(weights: Map<Int, Int>, rank: Int) -> Probability {
  ratio(Nat.from_u64(u64(weights.get(rank) else 0)), Nat.from_u64(u64(weights.values().sum())))
}

// A run of neighboring floats for the models to work on, each with its value as a whole number of
// some unit. The interval runs from the first to the last.
data Point { rank: Int, value: Int }
data Example { points: List<Point>, has_low: Bool, has_high: Bool }

fn Example.permitted(self) -> [Point] {
  start = Int(not @has_low)
  @points[start..max(start, @points.size - Int(not @has_high))]
}

fn interval_of<T: Ranked>(example: Example) -> Interval<T> {
  low = T.from_rank(example.points[0].rank)
  high = T.from_rank(example.points[example.points.size - 1].rank)
  between(low, high, example.has_low, example.has_high)
}

// Every interval whose ends are among these points, and that permits a float.
fn examples_among(points: [Point]) -> List<Example> {
  var examples = List<Example>()
  for low in 0..points.size {
    for high in low..points.size {
      for (has_low, has_high) in kinds_of_ends {
        examples.push(Example { points: points[low..high + 1], has_low, has_high })
      }
    }
  }

  examples.filter(example => not example.permitted().is_empty())
}

// All of a tiny format's finite floats. The gap between them doubles with each exponent but the
// first.
fn tiny_points<T: Ranked>() -> List<Point> {
  var points: List<Point> = [Point { rank: 0, value: 0 }], value = 0, gap = 1
  for rank in 1..T.infinite_rank {
    value += gap
    points.insert(0, Point { rank: -rank, value: -value })
    points.push(Point { rank, value })
    if value == gap << (T.fraction_bits + 1) { gap *= 2 }
  }

  points
}

// The floats within five ranks of `center`, in units of the narrowest gap between them.
fn points_around<T: Ranked + Number>(center: T) -> List<Point> {
  middle = center.rank() else panic("the center is a number")
  ranks = List.filled_by(11, i => middle - 5 + i).filter(rank => rank.abs() < T.infinite_rank)
  values = ranks.map(rank => F64(T.from_rank(rank)))
  unit = min(values[1] - values[0], values[values.size - 1] - values[values.size - 2])
  List.filled_by(ranks.size, i => Point { rank: ranks[i], value: Int(values[i] / unit) })
}

type Way = weighted(Rounding) | equal | finest_grid

const ways: List<Way> = [
  :weighted(:nearest),
  :weighted(:down),
  :weighted(:up),
  :equal,
  :finest_grid,
]

fn sampler_of<T: Ranked>(interval: Interval<T>, way: Way) -> Sampler<T> {
  match way {
    :weighted(rounding) => interval.weighted(rounding)
    :equal => interval.equally_likely()
    :finest_grid => interval.grid()
  }
}

// Gives each rank the weight that it should have, and leaves out those that are never drawn.
fn model(example: Example, way: Way) -> Map<Int, Int> {
  match way {
    :weighted(rounding) if example.permitted().size > 1 => rounded_reals(example, rounding)
    :weighted(_) | :equal => Map.of(example.permitted(), point => (point.rank, 1))
    :finest_grid => Map.of(grid_points(example.permitted()), point => (point.rank, 1))
  }
}

// Returns 1 for a single point.
fn widest_gap(points: [Point]) -> Int {
  List.filled_by(points.size - 1, i => points[i + 1].value - points[i].value).max() else 1
}

// Checks that the points are evenly spaced, and that neither end has room for another.
fn grid_points(permitted: [Point]) -> List<Point> {
  step = widest_gap(permitted)
  points = permitted.filter(point => point.value % step == 0)
  for i in 1..points.size { expect points[i].value - points[i - 1].value == step }
  expect points[0].value - step < permitted[0].value
  expect points[points.size - 1].value + step > permitted[permitted.size - 1].value
  points
}

// Rounds the middle of each half unit of the interval, and counts the permitted results.
fn rounded_reals(example: Example, rounding: Rounding) -> Map<Int, Int> {
  points = example.points
  var weights = Map<Int, Int>()
  for quarters in 0..4 * (points[points.size - 1].value - points[0].value) by 2 {
    // Values are taken from the low end, so that these floats are exact.
    real = F64(quarters + 1) / 4.0
    distances = points.map(point => F64(point.value - points[0].value) - real)
    found = match rounding {
      :nearest => distances.find_min_by(distance => distance.abs())
      :down => distances.find_last_where(distance => distance <= 0.0)
      :up => distances.find_where(distance => distance >= 0.0)
    }

    point = points[found else panic("the real is between the ends")]
    if example.permitted().has(point) { weights.increment(point.rank) }
  }

  weights
}

// The sampler has to count, list, draw and report just the ranks that have these weights.
fn expect_weights<T: Ranked>(sampler: Sampler<T>, example: Example, expected: Map<Int, Int>) {
  expect sampler.count() == u64(expected.size) and sampler.at(sampler.count()) is none
  for position, rank in expected.keys().sorted() {
    expect sampler.at(u64(position))?.rank() == rank
  }

  drawn = outcomes(sampler)
  expect Set.of(drawn.keys()) == Set.of(expected.keys())
  for point in example.points {
    expect share_of(drawn, point.rank) == share_of(expected, point.rank)
    expect sampler.probability(T.from_rank(point.rank)) == share_of(expected, point.rank)
  }
}

fn expect_model<T: Ranked>(points: [Point], way: Way) {
  for example in examples_among(points) {
    expect_weights(sampler_of(interval_of<T>(example), way), example, model(example, way))
  }
}

test "draws and probabilities match the model, in every interval of the tiny formats" {
  way = each(ways)
  expect_model<Wide>(tiny_points<Wide>(), way)
  expect_model<Precise>(tiny_points<Precise>(), way)
}

// The real formats are tried where their gaps change, at zero and at their limits.
const f64_centers = [0.0, F64.smallest_normal(), 2.0 * F64.smallest_normal(), 1.0, F64.max_value()]
const f32_centers = [0.0, F32.smallest_normal(), 2.0 * F32.smallest_normal(), 1.0, F32.max_value()]

test "draws and probabilities match the model, in short intervals of the real formats" {
  (way, i, sign) = (each(ways), each(0..f64_centers.size), each(1.0, -1.0))
  expect_model<F64>(points_around(sign * f64_centers[i]), way)
  expect_model<F32>(points_around(F32(sign) * f32_centers[i]), way)
}

// The rank that numerator / denominator rounds to, by trying each of a tiny format's floats.
fn round_among(floats: [Point], numerator: Int, denominator: Int) -> Int {
  nearest = floats.min_by(x => ((x.value * denominator - numerator).abs(), x.rank.abs() % 2))
  (nearest else panic("a format has floats")).rank
}

// IEEE 754 rounds as if infinity were the next power of two.
fn with_infinities(points: List<Point>) -> List<Point> {
  (before, last) = (points[points.size - 2], points[points.size - 1])
  (rank, value) = (last.rank + 1, 2 * last.value - before.value)
  points + [Point { rank, value }, Point { rank: -rank, value: -value }]
}

// In both tiny formats, 1 is this many units.
const tiny_one = 8

data MarkedModel { ranks: List<Int>, step: Int }

// Rounds every mark that's anywhere near the interval, one at a time.
fn marked_model(example: Example, layout: Layout, floats: [Point]) -> MarkedModel
    fails GridRefusal {
  (low, high) = (example.points[0].value, example.points[example.points.size - 1].value)
  (origin, stride, denominator) = match layout {
    :step(p, q) => (0, Int(p) * tiny_one, Int(q))
    :parts(n) => (low * Int(n), high - low, Int(n))
  }

  permitted = example.permitted()
  if permitted.size > 1 and stride < widest_gap(permitted) * denominator { fail :too_fine }

  (first_k, last_k) = match layout {
    :step(_, _) =>
      ((low - low.abs() - 1) * denominator / stride, (high + high.abs() + 1) * denominator / stride)
    :parts(n) => (0, Int(n))
  }

  var ranks = List<Int>()
  for k in first_k..=last_k {
    rank = round_among(floats, origin + k * stride, denominator)
    if permitted.any(point => point.rank == rank) { ranks.push_unique(rank) }
  }

  if ranks.is_empty() { fail :no_point }
  MarkedModel { ranks, step: round_among(floats, stride, denominator) }
}

fn marked_grid_of<T: Ranked>(interval: Interval<T>, layout: Layout) -> Sampler<T> {
  match layout {
    :step(p, q) => interval.grid_by_step(p, q)
    :parts(n) => interval.grid_by_parts(n)
  }
}

fn expect_marked_model<T: Ranked>(layout: Layout) {
  points = tiny_points<T>()
  floats = with_infinities(points)
  for example in examples_among(points) {
    interval = interval_of<T>(example)
    MarkedModel { ranks, step } = marked_model(example, layout, floats) catch refusal {
      expect marked_grid_of(interval, layout) fails refusal
      continue
    }

    grid = marked_grid_of(interval, layout)
    expect_weights(grid, example, Map.of(ranks, rank => (rank, 1)))
    if ranks.size == 1 or step == T.infinite_rank {
      expect grid.step() is none
    } else {
      expect grid.step()?.rank() == step
    }
  }
}

// These have each gap of the tiny formats, spacings just above and below them, and some that tie.
const tiny_steps: List<(u64, u64)> = [
  (1, 20),
  (1, 9),
  (1, 8),
  (1, 7),
  (3, 16),
  (1, 4),
  (5, 16),
  (1, 3),
  (3, 8),
  (7, 15),
  (2, 4),
  (9, 16),
  (3, 4),
  (1, 1),
  (5, 4),
  (3, 2),
  (2, 1),
  (7, 3),
  (15, 4),
  (4, 1),
  (5, 1),
  (14, 1),
]

test "grids by step match the model, in every interval of the tiny formats" {
  (p, q) = each(tiny_steps)
  expect_marked_model<Wide>(:step(p, q))
  expect_marked_model<Precise>(:step(p, q))
}

// From 17 parts up, only an interval of one float isn't too fine.
test "grids by parts match the model, in every interval of the tiny formats" {
  n = u64(each(1..=18))
  expect_marked_model<Wide>(:parts(n))
  expect_marked_model<Precise>(:parts(n))
}

// Measures the distance to every float, and then takes the ends from those that are near enough.
fn around_model(points: [Point], center: Point, radius: Point, is_closed: Bool) -> Example? {
  within = points.filter(x => (x.value - center.value).abs() < radius.value + Int(is_closed))
  (first, last) = ((try within.first()).rank, (try within.last()).rank)
  margin = Int(not is_closed)
  run = points.filter(x => first - margin <= x.rank <= last + margin)
  Example { points: run, has_low: run[0].rank == first, has_high: run[run.size - 1].rank == last }
}

fn expect_around_model<T: Ranked + Equal>(is_closed: Bool) {
  points = tiny_points<T>()
  for center in points {
    for radius in points {
      (c, r) = (T.from_rank(center.rank), T.from_rank(radius.rank))
      if around_model(points, center, radius, is_closed) is some(example) {
        expect Interval<T>.around(c, r, is_closed) == interval_of<T>(example)
      } else {
        expect Interval<T>.around(c, r, is_closed) fails :empty
      }
    }
  }
}

test "intervals match the model, for every center and radius of the tiny formats" {
  is_closed = each(true, false)
  expect_around_model<Wide>(is_closed)
  expect_around_model<Precise>(is_closed)
}
