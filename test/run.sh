#!/bin/sh
# Runs the built program, $PROGRAM, on the example office.
set -eu
cp "$(dirname "$0")/../examples/office.json" .

"$PROGRAM" office.json --max-moved 40 > first
grep -q '^People moved: .* of 92 (at most 40 allowed)$' first

# The same seed gives the same plan.
"$PROGRAM" office.json --max-moved 40 > second
diff first second

# Its best layout saves far less than this for each person, though no one or two teams could stay.
"$PROGRAM" office.json --max-moved 92 --min-saving 1000 > costly
grep -q '^Accepted: Today$' costly

code=0
"$PROGRAM" missing.json --max-moved 40 2> err || code=$?
test "$code" = 2
grep -q 'no such file or folder' err
