#!/bin/sh
# Each program in the README runs in a user's project. If a block of text follows it, that's just
# what it prints.
. test/support/user_project.sh

mkdir examples
awk '
  /^```stet$/ { count++; file = "examples/" count ".program"; next }
  /^```text$/ { file = "examples/" count ".expected"; next }
  /^```$/ { file = ""; next }
  file != "" { print > file }
' "$package/README.md"

for program in examples/*.program; do
  cp "$program" src/main.stet
  stet run > printed 2> log || fail "$(cat "$program" log)"
  expected=${program%.program}.expected
  if [ -f "$expected" ]; then diff "$expected" printed || fail "$(cat "$program")"; fi
done
