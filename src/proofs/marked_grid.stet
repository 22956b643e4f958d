// Why the kept marks round to the points, one to each.

part of marked_grid

// A kept mark rounds to a permitted float.
proof fn kept_mark_is_permitted<T: Ranked>(grid: MarkedGrid<T>, index: Int, rank: Int) {
  require 0 <= index < grid.count(), rank.abs() <= T.infinite_rank
  require mark_rounds_to<T>(grid.marks.line(), grid.first_mark + index, rank)

  claim grid.marks.span.has(rank) and grid.is_point(rank) and grid.is_point_at(index, rank)

  spec line = grid.marks.line()
  Span { first, last, .. } = grid.marks.span
  marks_of_a_float<T>(line, grid.first_mark + index, rank)
  if rank < first { first_k_increases<T>(line, rank + 1, first) }
  if rank > last { first_k_increases<T>(line, last + 1, rank) }
  hit_by_its_run(grid.marks, rank)
}

// A later mark rounds to a greater float, so no two kept marks give the same point.
pub proof fn points_increase<T: Ranked>(grid: MarkedGrid<T>, i: Int, a: Int, j: Int, b: Int) {
  require 0 <= i < grid.count(), grid.marks.span.has(a), grid.is_point_at(i, a)
  require 0 <= j < grid.count(), grid.marks.span.has(b), grid.is_point_at(j, b)

  claim (i < j) == (a < b)

  if a < b { first_k_increases<T>(grid.marks.line(), a + 1, b) }
  if b < a { first_k_increases<T>(grid.marks.line(), b + 1, a) }
  if grid.marks.span.first < a < grid.marks.span.last { one_mark_at_most(grid.marks, a) }
}

// Every point has a kept mark.
pub spec fn MarkedGrid.index_of(self, rank: Int) -> Int {
  opaque

  require @marks.span.has(rank), @is_point(rank)

  claim 0 <= result < @count() and @is_point_at(result, rank)

  spec line = @marks.line()
  Span { first, last, .. } = @marks.span
  proof line_is_sound(@marks)
  proof hit_by_its_run(@marks, rank)
  proof first_k_increases<T>(line, first, rank)
  proof first_k_increases<T>(line, rank + 1, last + 1)
  proof first_k_increases<T>(line, rank, last)
  if rank == first { return 0 }
  proof first_k_increases<T>(line, first + 1, rank)
  first_k<T>(line, rank) - @first_mark
}

// If no mark is kept, none rounds to a permitted float.
proof fn none_kept_is_none_hit<T: Ranked>(marks: Marks<T>, rank: Int) {
  require marks.are_coarse(), marks.span.has(rank), kept_start(marks) >= kept_end(marks)

  claim not is_hit<T>(marks.line(), rank)

  spec line = marks.line()
  Span { first, last, .. } = marks.span
  hit_by_its_run(marks, rank)
  first_k_increases<T>(line, first, rank)
  first_k_increases<T>(line, rank + 1, last + 1)
  if rank > first { first_k_increases<T>(line, first + 1, rank) }
  if rank < last { first_k_increases<T>(line, rank + 1, last) }
}
