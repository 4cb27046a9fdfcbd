#!/bin/sh
# Expects the very files that the program wrote before it was tuned, for large tables and for boards
# of other shapes, but for the two bytes that say what probe refuses. Those old files still have to
# open. The built program is $PROGRAM, and this runs in an empty folder.
set -eu

here=$(cd "$(dirname "$0")" && pwd)

expect_checksum() {
  found=$(cksum < "$1")
  [ "$found" = "$2" ] || { echo "expected $1 to have the checksum $2, but got $found"; exit 1; }
}

# Takes the table's checksum, that of its old rules file followed by shrink's old summary, and any
# line that should follow the summary.
expect_files() {
  expect_checksum table "$1"
  "$PROGRAM" shrink table -o rules 2> printed
  sed '/^wrote /q' printed > summary
  { cat summary; [ $# -lt 3 ] || echo "$3"; } | diff - printed
  python3 "$here/as_before.py"
  cat old.rules old.summary > shrunk
  expect_checksum shrunk "$2"
  "$PROGRAM" check rules table
  "$PROGRAM" check old.rules table
  [ "$("$PROGRAM" show rules)" = "$("$PROGRAM" show old.rules)" ]
}

at_limit='4 of 4 lists reached the limit of 100 rules, so a higher --max-rules may give a smaller file'

"$PROGRAM" chase --hounds 2 -o table
expect_files '2645209168 532646' '2503085968 2141'

"$PROGRAM" chase --hounds 3 -o table
expect_files '1140822560 34078893' '78576103 27125' "$at_limit"

python3 "$here/rook_table.py" > table
expect_files '4205894114 532835' '137910810 176297' "$at_limit"

printf '%s\n' '......*' '.......' '..##...' '.......' '....#..' '....#..' '.......' > board
"$PROGRAM" chase --board board --hounds 2 -o table
expect_files '3868306055 240250' '3941598560 1064'

printf '%s\n' '....*' '.#...' '.....' '...#.' '.....' > board
"$PROGRAM" chase --board board --hounds 3 -o table
expect_files '316366687 812631' '1141071596 1249'

printf '%s\n' '.......#.......*' '.#####.#.#######' '.#.....#.#....#.' '.#.#####......#.' > board
"$PROGRAM" chase --board board --hounds 2 -o table
expect_files '373060569 532642' '791674196 541'
