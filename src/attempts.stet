// The loop that `draw` and `draw_from` share. It makes attempts until one is accepted.

part of everyfloat

inline fn Sampler.draw_bits<T: Ranked, E>(self, read_bits: fn(Width) -> u64 fails E) -> T fails E {
  claim if succeeds { @may_draw(result) }
  claim if succeeds { was_accepted(result) }

  // An accepted attempt is never passed over.
  claim before Sampler.attempt {
    every Sampler.attempt returned outcome { outcome is none }
  }

  loop {
    if @attempt(read_bits) is some(rank) { return T.from_rank(rank) }
  }
}

// Returns none if the bits were rejected, and the draw has to start again with new ones.
inline fn Sampler.attempt<T: Ranked, E>(self, read_bits: fn(Width) -> u64 fails E) -> Rank?
    fails E {
  claim if succeeds and result is some(rank) { @interval.span.has(rank) and @reaches(rank) }

  // It makes one fair choice, and goes by it.
  claim if succeeds { Choice.attempt.calls.size == 1 and Choice.attempt returned _ }
  claim if succeeds {
    every Choice.attempt(choice, _) returned chosen { @goes_by(choice, chosen, result) }
  }

  match @mode {
    :weighted(plan) => plan.attempt(read_bits)
    :equal(choice) => @interval.span.rank_at(try choice.attempt(read_bits))
    :finest_grid(plan) => plan.attempt(read_bits)
    :marked_grid(plan) => plan.attempt(read_bits)
  }
}
