#!/bin/sh
# Runs the built program, $PROGRAM, on the examples. It starts in an empty folder.
set -eu

examples=$(dirname "$0")/../examples
"$PROGRAM" "$examples/kitchen.csv" > out
diff "$examples/kitchen.txt" out
cat "$examples/kitchen.csv" "$examples/ending.csv" | "$PROGRAM" > out
diff "$examples/ending.txt" out

# README.md's first sheet has to give the report that it shows.
readme_block() {
  sed -n "/^\`\`\`$1\$/,/^\`\`\`\$/p" "$(dirname "$0")/../README.md" | sed '1d; $d'
}

readme_block csv > appeal.csv
"$PROGRAM" appeal.csv > out
readme_block text | diff - out

"$PROGRAM" --help | grep -q usage
