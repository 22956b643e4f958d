#!/bin/sh
# A program can't draw from a generator whose words are narrower than 64 bits.
. test/support/user_project.sh

# Builds a program that draws from the sampler $1, with a generator whose one word is $2.
build() {
  cat > src/main.stet <<END
import local/everyfloat { Interval }

fn main() { Console.print("{$1.draw(() => $2)}") }
END
  stet build --dev > log 2>&1
}

die='Interval.closed(1.0, 6.0).grid_by_step(1, 1)'
build "$die" 'u64(0xffff_ffff_ffff_ffff)' || fail "$(cat log)"
for word in 'u32(0xffff_ffff)' 'u16(0xffff)' 'u8(0xff)'; do
  if build "$die" "$word"; then fail "the die builds with $word, and rolls $(tmp/main)"; fi
done

if build 'Interval<F32>.closed_open(1.0, 2.0).weighted(:down)' 'u32(0x8000_0000)'; then
  fail "an F32 draw builds with a 32-bit word, and gives $(tmp/main)"
fi
