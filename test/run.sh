#!/bin/sh
# Tests the output and exit codes of the built program, $PROGRAM. It runs in an empty folder.
set -eu
. "$(dirname "$0")/expect.sh"

expect_text() {
  grep -qF -- "$2" "$1" || { echo "expected '$2' in $1, but got: $(cat "$1")"; exit 1; }
}

duffing="x'' + x + eps x^3 = 0"

expect_exit 0 "$PROGRAM" derive "$duffing" --order 5
expect_text out 'omega[5] = 37737/2097152 A^10'

cp out right
expect_exit 0 "$PROGRAM" compare "$duffing" right
expect_text out 'no disagreement'

sed 's/-6549/-6594/' right > miscopied
expect_exit 1 "$PROGRAM" compare "$duffing" miscopied
expect_text out '1 wrong, first at line 28, omega[4].'

# A report that was lost mustn't pass for a clean one.
if [ -e /dev/full ]; then
  expect_exit 3 sh -c '"$PROGRAM" compare "$1" right > /dev/full' sh "$duffing"
  expect_text err 'the output is incomplete'
fi

# A miscopied order is pointed out at once, long before its series could be derived.
printf 'amplitude: initial\nomega[1] = 3/8 A^2\nomega[1000] = -21/256 A^4\n' > far
: > err
"$PROGRAM" compare "$duffing" far > out 2> err &
deriving=$!
for _ in $(seq 100); do
  [ -s err ] || sleep 0.1
done
kill -9 "$deriving"
expect_text err 'line 3 has order 1000'
expect_text err '--order'

expect_exit 2 "$PROGRAM" derive "x'' - x = 0" --order 5
expect_text err 'it has to oscillate'

expect_exit 0 "$PROGRAM" --help
expect_text out usage
