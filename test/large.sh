#!/bin/sh
# Derives long tables with the built program, and finds one changed digit near the end of each.
set -eu
. "$(dirname "$0")/expect.sh"

try() {
  equation=$1 order=$2
  shift 2
  "$PROGRAM" derive "$equation" --order "$order" "$@" > right
  "$PROGRAM" compare "$equation" right | grep -q "through eps^$order: no disagreement"

  sed "/^omega\[$order\]/s|/|1/|" right > miscopied
  expect_exit 1 "$PROGRAM" compare "$equation" miscopied
  grep -q ": 1 wrong, first at line [0-9]*, omega\[$order\]" out
}

try "x'' + x + eps x^3 = 0" 100
try "x'' + x + eps (x^2 + x^3) = 0" 20
try "x'' + x + eps x^101 = 0" 5
try "x'' + x + eps^10 x = 0" 1000
try "x'' = 2/x^3 - 1/x^2 - eps/x^4" 16 --about 2
try "x'' = 1/x^4294967295 - 1/x^4294967294" 6 --about 1

"$PROGRAM" derive "x'' + x + eps x^3 = 0" --order 100 --period > right
sed '/^period\[100\]/s|/|1/|' right > miscopied
expect_exit 1 "$PROGRAM" compare "x'' + x + eps x^3 = 0" miscopied
grep -q ': 1 wrong, first at line [0-9]*, period\[100\]' out

# Order 20 of r/a has to take under 10 seconds.
timeout 10 "$PROGRAM" derive "x'' = (1 - eps^2)/x^3 - 1/x^2" --about 1 --order 20 > right
grep -q '^x\[20,20\] = -61035156250/14849255421 A^20$' right

# The deepest and the longest formulas fit on the stack.
deep=$(printf '1/(2 - %.0s' $(seq 998))x$(printf ')^1%.0s' $(seq 998))
long=$(printf '1/x + %.0s' $(seq 20000))
"$PROGRAM" derive "x'' = 1 - $deep" --about 1 --order 2 > out
"$PROGRAM" derive "x'' = $long -20000" --about 1 --order 2 > out
