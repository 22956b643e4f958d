# Reviews

## 2027-01-07, at afb0bfe
**I found no bug.** There are five gaps for the owner to decide on, below.

### What I tried
Everything ran in a separate program that added the package as a user would.
- 120,000 generated cases matched an exact Python model. They covered F64 and F32, all six ways to make an interval, every mode, every refusal, counts, `step`, `at`, `probability` and `nearest_float`. Ends were at zero, at powers of two, at the limits, infinite or NaN. Spacings were near the widest gap, or given by numbers up to 2^64 − 1.
- Those cases also matched in each draw and the bits that it used: from a full supply, from one fed a byte at a time, and from a generator. Some began with long runs of zeros or ones, and some ran out. The model follows the package's order of reading bits.
- Two million draws from each of five samplers fitted their reported chances.
- The README's four examples print what it says. A million draws of cents took 0.28 s. The slowest draw that I found took 0.6 µs, by parts of [5e-324, the greatest float].

### For the owner to decide, worst first
Each follows NOTES.md as it's written, so I don't count it as a bug. The first two belong with its open question 1, and the third with its question 2.

1. **The open form often draws the very numbers that you'd call its ends.** `open_around(5.0, 0.1).grid_by_step(1, 10)` has 4.9, 5 and 5.1, each with a chance of 1/3, just as the closed form does. In floats, 4.9 and 5.1 equal `5.0 - 0.1` and `5.0 + 0.1`, so the line that the shorthand replaces excludes both. They're kept because their exact distance is a little under the radius. The open question tells only of the opposite case, where the closed form loses an end, as `closed_around(10.0, 0.3)` loses 9.7 and 10.3. Neither is rare. Of the 1,000 pairs with a center of 0.1 to 10 and a radius of 0.1 to 1, in tenths, the open form had `c - r` or `c + r` in 442, and the closed form lacked one in 449. Should the ends be exact, or rounded as in your own line?
2. **When an end isn't a float, the chances aren't those of a uniform real number within the radius.** They're measured between the moved ends, which matters when the radius is only a few gaps wide. Should they be measured from center ± radius?
   - `Interval<F32>.closed_around(1e6, 0.1).weighted()` gives its three floats 1/4, 1/2 and 1/4. A uniform real number would give about 0.34, 0.31 and 0.34.
   - `Interval<F32>.closed_around(1024.0, 0.0001).weighted(:down)` always draws 1023.99994. It never draws the center, though half of the real numbers within the radius round down to that.
   - `closed_around(0.1, 0.2).grid_by_parts(2)` has 0.09999999999999999 as its middle point, so the center's chance is 0. That happened in 67 of the 1,000 pairs above.
3. **A range that passes the greatest float is cut short without a word.** `closed_around(1e308, 1e308).grid_by_parts(2)` has 0, 8.99e307 and 1.80e308, and not the center. Should that be refused?
4. **A stuck source of bits hangs or slows a draw.** `Interval.open(0.0, 1.0).weighted().draw(() => 0)` was still running when I stopped it at 5 s. Feeding that sampler zeros a byte at a time, with a `draw_from` after each, took 0.9 s for 40 KB and 4.5 s for 100 KB. The README warns of both.
5. **Calling `draw` again after its generator fails skews the results.** With half of the generator's calls failing, 507 of four million weighted draws from (0, 1) were below 2^-12, where about 977 should be. The README warns of it, and says to use `draw_from`.

### What's called proved
I read each sentence of the README's list against its claims, and ran no proofs. Two could mislead, so I've corrected them there.
- "A draw is never a guess" was said of every mode. For a weighted draw, the claims would allow returning the interval's first float in place of rejecting an excluded end. Only tests rule that out.
- The list was said to hold for every shorthand, without saying which ends it means. For a center and a radius, the claims on excluded ends, weights and parts are about the moved ends, as in gaps 1 to 3.

## 2027-01-07, a second review, at 409d60e
**I found no bug.** There are four more gaps for the owner to decide on, below.

### What I tried
The first review's model followed the package's order of reading bits. So I checked the weights without one, and then tried other ways to build and call the package.
- I walked every sequence of bits that a weighted attempt can read, calling src/weighted.stet directly, and compared the floats' total chances with their gaps by a checksum. They matched in nine wide F32 intervals, such as [0, 1), (-1, 1) and [-2^127, 2^127], which took 18 billion sequences. They also matched in 49,116 short F64 intervals: around zero and each normal power of two of either sign, with every rounding and every kind of end.
- 40,000 generated requests, in both formats and every mode, gave the same refusals, draws and reports in optimized, development, JavaScript and Wasm builds.
- Samplers that were made as constants drew the same at build time as at run time. Eight tasks that shared a sampler drew what they did one after another.
- A supply of 200 MB gave the same 26 million draws when added whole or in pieces of 65,536, 9 or 1 bytes, in 0.6 to 2.3 s. Topping up a 50 MB supply after each draw was as quick.
- A program that adds the package can be released, and one can prove `claim never panics` over its calls in every mode.

### For the owner to decide, worst first
1. **A generator of fewer than 64 bits gives wrong draws without warning.** The README asks for 64, but a closure that returns a `u32` compiles, since it's widened. With `draw(() => u32.wrap(rng.next()))`, the greatest of a million weighted draws from [0, 1) was 2.3e-10. With 63 bits, it was below 0.5. Should the README say what happens, and that narrower sources belong in a supply?
2. **A copied supply gives the same draws twice.** After `var a = Job { bits }, b = Job { bits }`, drawing from `a.bits` and from `b.bits` both gave 1.6563433791932562, and `stet check` said nothing. That's how Stet's values work, and it's useful for a replay, but the README doesn't mention it. Should `Bits` be impossible to copy by accident?
3. **A program under `must not panic` can't be released with this package.** `stet release` rejects `Interval.closed_open(0.0, 1.0).weighted().draw(…)` with "`weighted` may panic", though the README says that it's proved not to. `stet prove` says the same of `open_around`, the grids, `draw_from`, `probability`, `at` and `step`. I saw no panic. `must only panic explicitly` and `claim never panics` both pass. Should it be supported, or the README name those two?
4. **In JavaScript, a million draws of cents take about 10 s.** NOTES.md says under a second in an optimized build, which I take to mean a native one. `Interval.closed(0.0, 1e6).grid_by_step(1, 100)` took 9.5 s from `stet release --lib js`, and 0.4 s as Wasm. Does that limit need to hold in JavaScript?
