#!/bin/sh
# A draw builds just if its generator's words are 64 bits wide. That's tried for each type of word,
# in each format and mode, and with each way to pass a generator.
. test/support/user_project.sh

# Writes a program whose generators return the type $1. It has one draw on each line.
write_program() {
  cat <<END
import local/everyfloat { Interval }

type Word = $1

data Unplugged {}
data Device { next: fn() -> Word }

fn word() -> Word { 1 }
fn word_if(is_plugged: Bool) -> Word { if is_plugged { 1 } else { fail Unplugged {} } }

fn main() {
  device = Device { next: word }
END
  for format in F64 F32; do
    for mode in 'weighted()' 'weighted(:down)' 'weighted(:up)' 'equally_likely()' 'grid()' \
      'grid_by_step(1, 1)' 'grid_by_parts(5)'; do
      for generator in 'word' '() => word()' '() => word_if(true)' 'device.next'; do
        echo "  _ = Interval<$format>.closed(1.0, 6.0).$mode.draw($generator)"
      done
    done
  done
  echo "}"
}

for word in 'u64' 'u64 where it > 0'; do
  write_program "$word" > src/main.stet
  stet build --dev > log 2>&1 || fail "$word is refused: $(cat log)"
done

for word in u8 u16 u32 i8 i16 i32 'u32 where it > 0' 'Int where 0 <= it < 1 << 32'; do
  write_program "$word" > src/main.stet
  if stet build --dev -v > log 2>&1; then fail "every draw from $word builds"; fi
  for line in $(grep -n '\.draw(' src/main.stet | cut -d : -f 1); do
    grep -q "^src/main.stet:$line:[0-9]*: error" log ||
      fail "this draw from $word isn't refused: $(sed -n "${line}p" src/main.stet)"
  done
done
