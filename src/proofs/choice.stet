// Why a choice is fair.

part of choice

// Each choice is picked by one run of bit patterns and by no others. The run's length is `share`,
// which doesn't depend on the choice.
pub proof fn choices_are_equally_likely(choice: Choice, index: u64, pattern: u64) {
  spec patterns = 1 << choice.width

  require index < choice.count, pattern < patterns

  spec share = patterns / choice.count
  spec start = (index * patterns + choice.count - 1) / choice.count
  claim share > 0 and start + share <= patterns
  claim (choice.pick(pattern) == index) == (start <= pattern < start + share)

  spec scale = 1 << (64 - choice.width)
  spec product = Int(pattern) * choice.count
  spec fraction = drop_top_bits(pattern, 64 - choice.width)
  prove fraction == pattern * scale
  scaled_division(product, patterns, scale)
  prove choice.largest_remainder == (patterns - patterns % choice.count) * scale - 1

  // The code's test for an accepted pattern is this one, scaled up to a word.
  prove (fraction *% choice.count <= choice.largest_remainder)
    == (product % patterns < share * choice.count)
  accepted_run(patterns, choice.count, index, pattern)
}

// An attempt reads one whole pattern, and picks by it alone. So it's as fair as `pick` is.
pub fn attempt_picks_by_one_pattern(choice: Choice, pattern: u64) -> Bool {
  claim result

  var reads = 0, width_read = 0
  index = choice.attempt(width => {
    reads += 1
    width_read = width
    pattern
  })

  reads == 1 and width_read == choice.width and index == choice.pick(pattern)
}

proof fn scaled_division(n: Int, divisor: Int, scale: Int) {
  require n >= 0, divisor > 0, scale > 0

  claim (n * scale) / (divisor * scale) == n / divisor
  claim (n * scale) % (divisor * scale) == (n % divisor) * scale
}

proof fn accepted_run(patterns: Int, count: Int, index: Int, pattern: Int) {
  require 0 <= index < count <= patterns, 0 <= pattern

  spec share = patterns / count
  spec start = (index * patterns + count - 1) / count
  spec product = pattern * count
  claim share > 0 and start + share <= patterns
  claim (product / patterns == index and product % patterns < share * count)
    == (start <= pattern < start + share)
}
