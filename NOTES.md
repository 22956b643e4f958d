# Notes

## Rules that must always hold
1. A draw is always finite, lies in my interval, and never equals an end that I excluded.
2. Each float comes up exactly as often as its mode says: as often as a uniform real number rounds to
   it, or as often as every other float, or as often as every other point of its grid.
3. The probability that's reported for a result is exactly the chance of drawing it.
4. An interval with no permitted float is refused, and one that has a permitted float isn't.
5. A count of floats is exact, and 0 and -0 count as one.
6. If my bits run out, I'm told so. I never get a guess, however many bits were rejected first.
7. The points of a grid by step or by parts are exactly the permitted floats that its marks round to,
   with none added, missed or off by a digit.
8. An interval from a center and a radius permits exactly the finite floats whose exact distance from
   the center is at most the radius, or in the open form less than it.
9. I can't get a draw from a generator whose words are narrower than 64 bits. Such a program is
   refused when it's built.
10. Forbidding panics in my program doesn't stop me from using the package.

## Other rules
**Intervals and modes**
- An interval whose low end is above its high one is refused as empty. Its ends aren't swapped.
- Weighted draws and grids refuse an infinite end. Counting and the equally likely mode accept one,
  and cover the finite floats.
- A weighted draw rounds to the nearest float by default. Rounded down or up, the included end that
  nothing rounds to has probability 0, unless it's the interval's only float.
- An excluded end's share is drawn again, so it's spread over the other floats in proportion.
- The finest grid is the multiples of the widest gap between two neighboring permitted
  floats. An included end that isn't such a multiple isn't on it.
- An interval of one float always draws it, in every mode that accepts the interval, and uses no bits.
  Its grid has no step.

**Intervals from a center and a radius**
- The first of these settles an odd request: a NaN is refused as not a number; an infinite center or a
  radius below 0 is refused as empty, and -0 is 0; an infinite radius gives the interval from -∞ to ∞;
  a radius of 0 gives just the center in the closed form, and is refused as empty in the open form.
- It's an ordinary interval, whose ends are floats. If center ± radius isn't one, the closed form
  includes the next float inward as its end, and the open form excludes the next float outward.
  Weights and parts are measured between those ends, so the middle mark may be a little off center.
- The distance is exact, even where that surprises someone who thinks in decimals: the closed form
  can lack a decimal end, and the open form can have one.
- With a finite radius, an end beyond the finite floats is the last of them on that side, and is
  included in both forms. Weights and parts then cover what's left, which isn't centered.

**Grids with a spacing of my own**
- By step, the marks are all the whole multiples of my fraction, which needn't be in lowest terms. By
  parts, they're low + k × (high − low) / n for k from 0 to n, whether or not the ends are included.
- Each mark is rounded once to the nearest float, with ties to even, and it's the float that's
  compared with the ends. A float is one point, however many marks round to it.
- A grid is refused for the first of these that applies: an end is infinite; a whole number that I
  gave is 0; the exact spacing is less than the widest gap between two neighboring permitted floats,
  of which an interval of one float has none; it has no point.
- Its step is the float nearest to the exact spacing, or none if that's infinite or there's only one
  point. A grid of one point uses no bits.
- No call walks through the points or stores them. In an optimized native build, a million draws of
  cents from [0, 1,000,000] take under a second. Other kinds of build have no limit.

**What a sampler reports**
- Every sampler gives the float at a position among those that it can draw, counting from 0 in
  increasing order. From its count upward, the answer is none.
- The probability of a NaN, or of anything else that the interval doesn't permit, is 0.
- A chance that's midway between two F64s has the even one as its `nearest_float`.

**Bits**
- Bits are read from the highest of each word or byte down. `draw` drops what's left of its last word,
  and `draw_from` keeps it for the next draw.
- A draw never gives up on rejected bits, so a source that's stuck can hang or slow it.
- A draw that runs out uses up nothing, not even the attempts that it rejected.
- Only a draw from a supply can carry on after a failure. After its generator fails, `draw` starts
  afresh.
- A copy of a supply gives the same draws as the original.

**Formats**
- `Format` is public so that callers can write code for both F64 and F32. Other formats aren't
  supported, and nor is calling its members, such as `from_rank`.
