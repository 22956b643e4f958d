#!/bin/sh
# A program that forbids panics can be released with the package.
. test/support/user_project.sh

cat > src/main.stet <<'END'
must not panic

import local/everyfloat { Interval }

fn main() {
  Console.print("{Interval.closed_open(0.0, 1.0).weighted().draw(() => u64(1) << 63)}")
}
END

stet release > log 2>&1 || fail "$(cat log)"
[ "$(out/main)" = 0.5 ] || fail "it drew $(out/main)"
