# Notes

## Rules that must always hold
1. A draw is always finite, lies in my interval, and never equals an end that I excluded.
2. Each float comes up exactly as often as its mode says, and that's exactly the probability that's
   reported for it: as often as a uniform real number rounds to it, or as often as every other float,
   or as often as every other point of its grid.
3. An interval with no permitted float is refused, and one that has a permitted float isn't.
4. A count of floats is exact, and 0 and -0 count as one.
5. If my bits run out, I'm told so. I never get a guess, however many bits were rejected first.
6. The points of a marked grid are exactly the permitted floats that its marks round to, with none
   added, missed or off by a digit.
7. An interval from a center and a radius permits exactly the finite floats whose exact distance from
   the center is at most the radius, or in the open form less than it.
8. I can't get a draw from a generator whose words are narrower than 64 bits. Such a program is
   refused when it's built.
9. Forbidding panics in my program doesn't stop me from using the package.

## Other rules
These are the ones that neither SPEC.md nor README.md gives.
- An interval whose low end is above its high one is refused as empty. Its ends aren't swapped.
- An interval of one float always draws it, in every mode that accepts the interval, and uses no
  bits. That holds even if it's an end that nothing rounds to. It has no gap, so its finest grid has
  no step, and no marked grid is too fine for it.
- A grid's step needn't be given in lowest terms.
- No call walks through a grid's points. In an optimized native build, a million draws of cents from
  [0, 1,000,000] take under a second. Other kinds of build have no limit.
- A supply's bits are read from the highest of each byte down. `draw_from` keeps what's left for the
  next draw, and `draw` drops what's left of its last word.
