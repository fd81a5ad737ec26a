#!/bin/sh
set -e
# Runs the built program, $PROGRAM, on the example.
examples=$(dirname "$0")/../examples

"$PROGRAM" "$examples/catalog.json" "$examples/paper.json" --today 2027-01-07 > advice.txt
diff "$examples/advice.txt" advice.txt

"$PROGRAM" --help > help.txt
grep -q 'CATALOG PAPER' help.txt
