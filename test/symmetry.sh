#!/bin/sh
# Expects the symmetries and sizes that README.md gives for three hounds, and for king and rook. The
# built program is $PROGRAM, and this runs in an empty folder.
set -eu

here=$(cd "$(dirname "$0")" && pwd)

# Takes the symmetries, the file's size, and the end of the line that says what was written.
expect_shrunk() {
  "$PROGRAM" shrink table -o rules --symmetry 2> summary
  cat summary
  [ "$(head -n 1 summary)" = "symmetries $1" ]
  [ "$(wc -c < rules)" -eq "$2" ]
  grep -q "^wrote .* for $3\$" summary
  "$PROGRAM" check rules table
}

"$PROGRAM" chase --hounds 3 -o table
expect_shrunk hound1=hound2=hound3 3700 '22,041,102 legal positions (3,673,517 standard)'
"$PROGRAM" probe rules hounds a1 a8 h2 h3 > answer
[ "$(head -n 1 answer)" = caught ]
[ "$(tail -n 1 answer)" = 'as hounds a1 h2 h3 a8' ]

python3 "$here/rook_table.py" > table
expect_shrunk 'left_right top_bottom half_turn quarter_turn diagonal antidiagonal' 21669 \
  '399,112 legal positions (50,015 standard)'
