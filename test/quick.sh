#!/bin/sh
# With a number for A, a force of several terms has to take under 10 seconds.
set -eu
. "$(dirname "$0")/expect.sh"

# A run that's too slow exits with 124.
timed() {
  wanted=$1
  shift
  expect_exit "$wanted" timeout 10 "$PROGRAM" "$@"
}

# A slip in the last order makes compare try the other conventions too.
try() {
  equation=$1
  shift
  timed 0 derive "$equation" --order 25 "$@"
  cp out right
  timed 0 compare "$equation" right
  sed '/^omega\[25\]/s|$| + 1|' right > miscopied
  timed 1 compare "$equation" miscopied
  grep -q ': 1 wrong, first at line [0-9]*, omega\[25\]' out
}

terms="x^2 + x^3 + x^4 + x^5"

for convention in initial fundamental swing; do
  for number in 1 -7/10 0; do
    try "x'' + x + eps ($terms) = 0" --amplitude "$convention" --at "$number"
  done

  # At 0, only the constant force can start this one moving.
  try "x'' + x + eps (1 + $terms) = 0" --amplitude "$convention" --at 0 --period
done

# This orbit is circular, to first order, at -1/2.
for number in 1 -1/2; do
  try "x'' = 2/x^3 - 1/x^2 - eps/x^4" --about 2 --at "$number"
done

# With one term, putting a long number in early would be many times slower than putting it in last.
long=12345678901234567890123/9876543210987654321
timed 0 derive "x'' + x + eps x^3 = 0" --order 70 --at "$long"
