// Which marks round to a float, and how many of them can.

part of marks

// The marks from `first_k(rank)` on are those that round to this rank or a higher one.
proof fn first_k_is_least<T: Ranked>(line: Line, rank: Int, k: Int) {
  require line.stride > 0

  claim (k >= first_k<T>(line, rank))
    == (2 * (line.origin + k * line.stride) >= threshold_of<T>(rank, line.denominator))
}

pub proof fn first_k_increases<T: Ranked>(line: Line, low: Int, high: Int) {
  require line.stride > 0, line.denominator > 0, low <= high

  claim first_k<T>(line, low) <= first_k<T>(line, high)

  thresholds_increase<T>(low, high, line.denominator)
}

// The marks that round to a float are one run.
pub proof fn marks_of_a_float<T: Ranked>(line: Line, k: Int, rank: Int) {
  require line.stride > 0, line.denominator > 0, rank.abs() <= T.infinite_rank

  claim mark_rounds_to<T>(line, k, rank)
    == ((rank == -T.infinite_rank or first_k<T>(line, rank) <= k)
      and (rank == T.infinite_rank or k < first_k<T>(line, rank + 1)))

  first_k_is_least<T>(line, rank, k)
  first_k_is_least<T>(line, rank + 1, k)
  rounds_between_thresholds<T>(line.origin + k * line.stride, line.denominator, rank)
}

// A line can be divided by its denominator, and by its stride if its marks are apart.
pub proof fn line_is_sound<T: Ranked>(marks: Marks<T>) {
  claim marks.line().denominator > 0 and marks.line().stride >= 0
  claim (marks.line().stride > 0) == marks.are_apart()

  values_increase<T>(marks.span.low, marks.span.high)
}

// To compare the spacing with the widest gap is to compare it with every gap.
proof fn coarse_for_every_gap<T: Ranked>(marks: Marks<T>) {
  require marks.span.first < marks.span.last

  spec line = marks.line()
  spec (first, last) = (marks.span.first, marks.span.last)
  claim marks.are_coarse()
    == every rank in first..last { line.stride >= gap_after<T>(rank) * line.denominator }

  widest_gap_is_at_an_end<T>(first, last, first)
  prove every rank in first..last {
    gap_after<T>(rank) * line.denominator <= marks.widest_gap() * line.denominator
  } by {
    widest_gap_is_at_an_end<T>(first, last, rank)
  }
}

// A permitted float is hit just if its run isn't empty. By parts, the run may go beyond an end, but
// then it has that end's own mark too.
pub proof fn hit_by_its_run<T: Ranked>(marks: Marks<T>, rank: Int) {
  require marks.are_apart(), marks.span.has(rank)

  spec line = marks.line()
  spec start = first_k<T>(line, rank)
  spec end = first_k<T>(line, rank + 1)
  claim is_hit<T>(line, rank) == (start < end)

  line_is_sound(marks)
  if start >= end {
    prove every k: Whole { not mark_rounds_to<T>(line, k.value, rank) } by {
      marks_of_a_float<T>(line, k.value, rank)
    }
  } else if marks.layout is :parts(n) {
    ends_are_marks<T>(line, marks.span.low, marks.span.high, n)
    first_k_increases<T>(line, rank, marks.span.high)
    first_k_increases<T>(line, marks.span.low + 1, rank + 1)
    marks_of_a_float<T>(line, max(start, 0), rank)
    hit_by<T>(line, Whole { value: max(start, 0) }, rank)
  } else {
    marks_of_a_float<T>(line, start, rank)
    hit_by<T>(line, Whole { value: start }, rank)
  }
}

// Gives the prover the mark that `is_hit` asks for.
proof fn hit_by<T: Ranked>(line: Line, k: Whole, rank: Int) {
  require line.has(k.value), mark_rounds_to<T>(line, k.value, rank)

  claim is_hit<T>(line, rank)
}

// By parts, marks 0 and n are the two ends, so a run of marks can't lie wholly outside 0..=n.
proof fn ends_are_marks<T: Ranked>(line: Line, low: Int, high: Int, n: Int) {
  require n > 0, line == line_by_parts<T>(low, high, n), line.stride > 0

  claim first_k<T>(line, low + 1) > 0 and first_k<T>(line, high) <= n

  first_k_is_least<T>(line, high, n)
  threshold_is_in_its_gap<T>(low + 1, n)
}

proof fn a_lone_end_is_hit<T: Ranked>(rank: Int, n: Int) {
  require n > 0, rank.abs() < T.infinite_rank

  spec line = line_by_parts<T>(rank, rank, n)
  claim is_hit<T>(line, rank)

  threshold_is_in_its_gap<T>(rank, n)
  threshold_is_in_its_gap<T>(rank + 1, n)

  // `is_hit` asks for some mark that rounds to the float, and mark 0 is that float itself.
  hit_by<T>(line, Whole { value: 0 }, rank)
}

// Two marks can't round to a float whose gaps are at most their spacing. They could if both were
// ties, but marks that are just a gap apart are floats themselves.
pub proof fn one_mark_at_most<T: Ranked>(marks: Marks<T>, rank: Int) {
  require marks.span.first < rank < marks.span.last, marks.are_coarse()

  spec line = marks.line()
  claim first_k<T>(line, rank + 1) <= first_k<T>(line, rank) + 1

  spec gap = marks.widest_gap()
  spec d = line.denominator
  spec k = first_k<T>(line, rank)
  first_k_is_least<T>(line, rank, k)
  first_k_is_least<T>(line, rank + 1, k + 1)
  threshold_is_in_its_gap<T>(rank + 1, d)
  widest_gap_is_at_an_end<T>(marks.span.first, marks.span.last, rank - 1)
  widest_gap_is_at_an_end<T>(marks.span.first, marks.span.last, rank)

  // The two marks could only both fit if they were the ties on each side, a widest gap apart.
  if line.stride == gap * d and value_of<T>(rank + 1) * d - value_of<T>(rank) * d == gap * d {
    spec first = origin_in_gaps(marks)
    spec steps = multiple_of_its_gap<T>(rank)
    never_midway(first + k - steps, line.stride)

    // Mark k and the float are whole strides apart, so it isn't the tie half a stride below it.
    prove 2 * (line.origin + k * line.stride) != 2 * value_of<T>(rank) * d - line.stride
  }
}

proof fn never_midway(n: Int, stride: Int) {
  require stride > 0

  claim 2 * n * stride != -stride
}

// How many of the gaps above it a float is from zero.
spec fn multiple_of_its_gap<T: Ranked>(rank: Int) -> Int {
  opaque

  claim value_of<T>(rank) == result * gap_after<T>(rank) by { gaps_double<T>(rank) }

  rank.sign() * (rank.abs() - (gap_scale<T>(rank) << T.fraction_bits))
}

// Marks that are just the widest gap apart start from a multiple of it. By parts, that's because
// the end that's further from zero is one.
spec fn origin_in_gaps<T: Ranked>(marks: Marks<T>) -> Int {
  opaque

  require marks.span.first < marks.span.last
  require marks.line().stride == marks.widest_gap() * marks.line().denominator

  claim marks.line().origin == result * marks.line().stride

  :parts(n) = marks.layout else return 0
  Span { low, high, first, last } = marks.span
  scale = widest_gap_scale<T>(first, last)
  prove value_of<T>(high) - value_of<T>(low) == power(2, scale) * n
  if -first > last { far_end_in_gaps<T>(low, scale) } else { far_end_in_gaps<T>(high, scale) - n }
}

// A float whose own gap is at least 2^scale is a multiple of that, and this is which one.
spec fn far_end_in_gaps<T: Ranked>(rank: Int, scale: Int) -> Int {
  opaque

  require scale >= 0, scale == 0 or rank.abs() > (scale + 1) << T.fraction_bits

  claim value_of<T>(rank) == result * power(2, scale)

  own_scale = gap_scale<T>(rank)
  proof gaps_double<T>(rank)
  proof exponents_add(2, own_scale - scale, scale)
  multiple_of_its_gap<T>(rank) * power(2, own_scale - scale)
}

// Marks that aren't too fine are few enough to number with an Int.
pub proof fn first_k_is_small<T: Ranked>(marks: Marks<T>, rank: Int) {
  require marks.span.first < marks.span.last, marks.are_coarse()
  require marks.span.first <= rank <= marks.span.last + 1

  spec line = marks.line()
  claim first_k<T>(line, rank).abs() <= 1 << 56

  spec scale = widest_gap_scale<T>(marks.span.first, marks.span.last)
  spec d = line.denominator
  is_few_strides<T>(rank - 1, scale, d, line.stride)
  is_few_strides<T>(rank, scale, d, line.stride)
  is_few_strides<T>(marks.span.low, scale, d, line.stride)
  first_k_is_least<T>(line, rank, 1 << 56)
  first_k_is_least<T>(line, rank, -(1 << 56))
}

// If no gap between a float and zero is over two strides wide, it's within 2^54 strides of zero.
proof fn is_few_strides<T: Ranked>(rank: Int, scale: Int, d: Int, stride: Int) {
  require scale >= 0, d > 0, stride >= power(2, scale) * d
  require rank.abs() <= (scale + 3) << T.fraction_bits

  claim (value_of<T>(rank) * d).abs() <= (1 << 54) * stride

  spec limit = (scale + 3) << T.fraction_bits
  values_increase<T>(rank, limit)
  values_increase<T>(-limit, rank)
  prove value_of<T>(rank).abs() <= (1 << 54) * power(2, scale)
}
