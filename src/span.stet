import ./ranks { Rank, Ranked }

// An interval, in ranks. `low` and `high` are its ends, whether or not they're included, and
// `first` and `last` are the least and greatest floats that it permits.
pub data Span<T: Ranked> { low: Rank, high: Rank, first: Rank, last: Rank }
  where -T.infinite_rank < first <= last < T.infinite_rank
    and first - 1 <= low <= first
    and last <= high <= last + 1

pub fn Span.has(self, rank: Int) -> Bool { @first <= rank <= @last }

pub fn Span.is_bounded(self) -> Bool { -T.infinite_rank < @low and @high < T.infinite_rank }

// The difference of two ranks may not fit in an Int.
pub fn Span.count(self) -> u64 { u64(i128(@last) - @first + 1) }

// The rank of the permitted float that has `index` others below it.
pub fn Span.rank_at(self, index: u64) -> Rank {
  require index < @count()

  Int(i128(@first) + index)
}
