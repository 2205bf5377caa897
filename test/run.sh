#!/bin/sh
# Runs the built program, $PROGRAM, on the example. It starts in an empty folder.
set -eu

examples=$(dirname "$0")/../examples
"$PROGRAM" "$examples/kitchen.csv" > out
diff "$examples/kitchen.txt" out
cat "$examples/kitchen.csv" "$examples/ending.csv" | "$PROGRAM" > out
diff "$examples/ending.txt" out

"$PROGRAM" --help | grep -q usage
