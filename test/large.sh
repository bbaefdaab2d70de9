#!/bin/sh
# Derives long tables with the built program, and finds one changed digit near the end of each.
set -eu

try() {
  equation=$1 order=$2
  "$PROGRAM" derive "$equation" --order "$order" > right
  "$PROGRAM" compare "$equation" right | grep -q "through eps^$order: no disagreement"

  sed "/^omega\[$order\]/s|/|1/|" right > miscopied
  code=0
  "$PROGRAM" compare "$equation" miscopied > out || code=$?
  [ "$code" = 1 ]
  grep -q ": 1 wrong, first at line [0-9]*, omega\[$order\]" out
}

try "x'' + x + eps x^3 = 0" 100
try "x'' + x + eps (x^2 + x^3) = 0" 20
try "x'' + x + eps x^101 = 0" 5
