#!/bin/sh
# Runs the built program, $PROGRAM, on the example office.
set -eu
cp "$(dirname "$0")/../examples/office.json" .

"$PROGRAM" office.json --max-moved 40 > first
grep -q '^People moved: .* of 92 (at most 40 allowed)$' first

# The same seed gives the same plan.
"$PROGRAM" office.json --max-moved 40 > second
diff first second

code=0
"$PROGRAM" missing.json --max-moved 40 2> err || code=$?
test "$code" = 2
grep -q 'no such file or folder' err
