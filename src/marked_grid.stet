// A grid whose points are the permitted floats that some marks round to.
//
// The marks are at least as far apart as the floats, so no two of them round to the same float,
// except at the ends. There the gap outside the interval may be wider than any inside it. So each
// point has one of a run of neighboring marks, and a draw chooses one of those and rounds it.
import ./choice { Choice }
import ./marks { Marks }
import ./ranks { Rank, Ranked }
import ./span { Span }
import ./words { Width }

pub type MarkedGrid<T: Ranked> { pub readonly marks: Marks<T>, first_mark: Int, points: Choice }

// Returns none if there's no point. The marks mustn't be finer than the widest gap.
pub fn MarkedGrid.new(marks: Marks<T>) -> MarkedGrid<T>? {
  require marks.span.first < marks.span.last

  Span { first, last, .. } = marks.span

  // Of the marks that round to the first float or to the last, only the innermost is kept.
  start = max(first_reaching(marks, first), first_reaching(marks, first + 1) - 1)
  end = min(first_reaching(marks, last + 1), first_reaching(marks, last) + 1)
  if start >= end { return none }
  MarkedGrid { marks, first_mark: start, points: Choice.new(u64(end - start)) }
}

fn first_reaching<T: Ranked>(marks: Marks<T>, rank: Rank) -> Int {
  marks.first_reaching(rank).to_int() else panic("the marks aren't too fine")
}

// Returns the rank of a point, or none if the bits were rejected.
pub inline fn MarkedGrid.attempt<T: Ranked, E>(self, read_bits: fn(Width) -> u64 fails E) -> Rank?
    fails E {
  @rank_at(try @points.attempt(read_bits))
}

// The rank of the point that has `index` others below it.
pub fn MarkedGrid.rank_at(self, index: u64) -> Rank {
  require index < @count()

  @marks.rounded(@first_mark + Int(index))
}

pub fn MarkedGrid.count(self) -> u64 { @points.count }

// Whether a permitted float is a point of the grid.
pub fn MarkedGrid.has(self, rank: Rank) -> Bool { @marks.hit(rank) }

pub fn MarkedGrid.step(self) -> Rank? {
  step = @marks.rounded_spacing()
  if @count() == 1 or step == T.infinite_rank { none } else { step }
}
