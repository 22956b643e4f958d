// A marked grid, by step or by parts. Its points are the permitted floats that its marks round to.
//
// The marks are at least as far apart as the floats, so no two of them round to the same float,
// except at the ends. There the gap outside the interval may be wider than any inside it. So each
// point has one of a run of neighboring marks, and a draw chooses one of those and rounds it.

part proofs/marked_grid

import ./choice { Choice }
import ./lines { Line, is_hit, mark_rounds_to }
import ./marks {
  Marks, first_k, first_k_increases, first_k_is_small, hit_by_its_run, line_is_sound,
  marks_of_a_float, one_mark_at_most,
}
import ./ranks { Rank, Ranked }
import ./rounding { rounds_to }
import ./span { Span }
import ./words { Width }

pub type MarkedGrid<T: Ranked> { pub readonly marks: Marks<T>, first_mark: Int, points: Choice }
  claim @marks.are_coarse()
  claim @first_mark == kept_start(@marks) and @first_mark + @points.count == kept_end(@marks)
  claim -(1 << 57) <= @first_mark and @first_mark + @points.count <= 1 << 57

spec fn kept_start<T: Ranked>(marks: Marks<T>) -> Int {
  max(
    first_k<T>(marks.line(), marks.span.first),
    first_k<T>(marks.line(), marks.span.first + 1) - 1,
  )
}

spec fn kept_end<T: Ranked>(marks: Marks<T>) -> Int {
  min(first_k<T>(marks.line(), marks.span.last + 1), first_k<T>(marks.line(), marks.span.last) + 1)
}

// Returns none if there's no point.
pub fn MarkedGrid.new(marks: Marks<T>) -> MarkedGrid<T>? {
  proved require marks.are_coarse()

  claim if result is some(grid) { grid.marks == marks }
  claim every rank in marks.span.first..=marks.span.last {
    if result is none { not is_hit<T>(marks.line(), rank) }
  } by {
    none_kept_is_none_hit(marks, rank)
  }

  Span { first, last, .. } = marks.span

  // Of the marks that round to the first float or to the last, only the innermost is kept.
  start = max(run_start(marks, first), run_start(marks, first + 1) - 1)
  end = min(run_start(marks, last + 1), run_start(marks, last) + 1)
  if start >= end { return none }
  MarkedGrid { marks, first_mark: start, points: Choice.new(u64(end - start)) }
}

// Where the run of marks that round to this rank starts. It fits in an Int, since the marks aren't
// too fine.
fn run_start<T: Ranked>(marks: Marks<T>, rank: Rank) -> Int {
  proved require marks.are_coarse(), marks.span.first <= rank <= marks.span.last + 1

  claim result == first_k<T>(marks.line(), rank) and result.abs() <= 1 << 56

  proof first_k_is_small(marks, rank)
  marks.first_reaching(rank).to_int() else panic("the marks aren't too fine")
}

// Returns the rank of a point, or none if the bits were rejected.
pub inline fn MarkedGrid.attempt<T: Ranked, E>(self, read_bits: fn(Width) -> u64 fails E) -> Rank?
    fails E {
  claim if succeeds and result is some(rank) { @marks.span.has(rank) and @is_point(rank) }

  @rank_at(try @points.attempt(read_bits))
}

// The rank of the point that has `index` others below it.
pub fn MarkedGrid.rank_at(self, index: u64) -> Rank {
  require index < @count()

  claim @marks.span.has(result) and @is_point(result) and @is_point_at(index, result)

  rank = @marks.rounded(@first_mark + Int(index))
  proof kept_mark_is_permitted(self, index, rank)
  rank
}

pub spec fn MarkedGrid.is_point(self, rank: Int) -> Bool { is_hit<T>(@marks.line(), rank) }

// Whether the kept mark that has `index` others below it rounds to this rank.
pub spec fn MarkedGrid.is_point_at(self, index: Int, rank: Int) -> Bool {
  opaque

  first_k<T>(@marks.line(), rank) <= @first_mark + index < first_k<T>(@marks.line(), rank + 1)
}

pub fn MarkedGrid.count(self) -> u64 { @points.count }

// Whether a permitted float is a point of the grid.
pub fn MarkedGrid.has(self, rank: Rank) -> Bool {
  require @marks.span.has(rank)

  claim result == @is_point(rank)

  @marks.hit(rank)
}

pub fn MarkedGrid.step(self) -> Rank? {
  claim @has_step(result)

  step = @marks.rounded_spacing()
  if @count() == 1 or step == T.infinite_rank { none } else { step }
}

pub spec fn MarkedGrid.has_step(self, step: Rank?) -> Bool {
  Line { stride, denominator, .. } = @marks.line()
  if step is some(rank) {
    @count() > 1 and 0 <= rank < T.infinite_rank and rounds_to<T>(stride, denominator, rank)
  } else {
    @count() == 1 or rounds_to<T>(stride, denominator, T.infinite_rank)
  }
}
