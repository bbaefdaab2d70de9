#!/bin/sh
# With a number for A, a force of several terms has to take under 10 seconds.
set -eu

mixed="x'' + x + eps (x^2 + x^3 + x^4 + x^5) = 0"

timeout 10 "$PROGRAM" derive "$mixed" --order 25 --at 1 > right
timeout 10 "$PROGRAM" compare "$mixed" right | grep -q 'through eps^25: no disagreement'
