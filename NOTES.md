# Notes

## Open questions about the spec
- **Can an end be infinite?** The spec says "any interval", but no real number is uniform over an
  endless one, and no finite grid spans it. So the weighted mode and the grid refuse an infinite end.
  Counting and the equally likely mode accept one, and cover the finite floats.
- **Which way is the real number rounded?** To the nearest float by default, since that gives every
  permitted float a chance. A caller can ask for down or up. Then the included end that nothing
  rounds to has probability 0, unless it's the interval's only float.
- **What becomes of an excluded end's share?** The draw starts again, so the share is spread over the
  other floats in proportion. It isn't handed to the end's neighbor.
- **Which grid?** The finest one whose points are all floats: the multiples of the widest gap between
  two neighboring permitted floats. An included end that isn't such a multiple isn't on the grid.
- **Should a draw give up on bits that are always rejected?** It doesn't, so a generator that's stuck
  can hang it, as all zeros or all ones do a weighted (0, 1). A limit on attempts would end that, but
  `draw` would then have a failure of its own for every caller to handle.
- **Should a draw that runs out use up the attempts that it rejected?** It uses up nothing, so the next
  call reads them again. That's no cost with random bits, but if a stuck supply is topped up in small
  pieces, the time grows as the square of its size. Using them up would cure that, and one sampler's
  draws would be the same, but a draw that fails would change the supply.
- **Should `draw` be able to carry on after its generator fails?** It can't, so a caller who draws
  again gets too few of the results that need a second word. Only `draw_from` keeps an unfinished
  draw's bits. For `draw` to do so, the caller would have to keep some state for it.

## Rules that must always hold
1. A draw is always finite, lies in my interval, and never equals an end that I excluded.
2. Each float comes up exactly as often as its mode says: as often as a uniform real number rounds to
   it, or as often as every other float, or as often as every other point of an evenly spaced grid.
3. The probability that's reported for a result is exactly the chance of drawing it.
4. An interval with no permitted float is refused, and one that has a permitted float isn't.
5. A count of floats is exact, and 0 and -0 count as one.
6. If my bits run out, I'm told so. I never get a guess, however many bits were rejected first.

## Other rules
- An interval whose low end is above its high one is refused as empty. Its ends aren't swapped.
- An interval of one float always draws it, in every mode that accepts the interval, and uses no bits.
  Its grid has no step.
- The probability of a NaN, or of anything else that the interval doesn't permit, is 0.
- A chance that's midway between two F64s has the even one as its `nearest_float`.
- Bits are read from the highest of each word or byte down. `draw` drops what's left of its last word,
  and `draw_from` keeps it for the next draw.
- `Format` is public so that callers can write code for both F64 and F32. Other formats aren't
  supported, and nor is calling its members, such as `from_rank`, which doesn't check its argument.
