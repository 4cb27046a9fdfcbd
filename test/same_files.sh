#!/bin/sh
# Expects the very bytes that the program writes and prints for six tables, so that no change alters
# them unnoticed. The built program is $PROGRAM, and this runs in an empty folder.
set -eu

here=$(cd "$(dirname "$0")" && pwd)
. "$here/pinned_tables.sh"

expect_checksum() {
  found=$(cksum < "$1")
  [ "$found" = "$2" ] || { echo "expected $1 to have the checksum $2, but got $found"; exit 1; }
}

# Takes a table's name, and then the checksum and size of the table, its rules file and the summary.
expect_files() {
  print_table "$1" > "$1.table"
  expect_checksum "$1.table" "$2"
  "$PROGRAM" shrink "$1.table" -o "$1.rules" 2> "$1.summary"
  cat "$1.summary"
  expect_checksum "$1.rules" "$3"
  expect_checksum "$1.summary" "$4"
  "$PROGRAM" check "$1.rules" "$1.table"
}

expect_files two_hounds '2645209168 532646' '3846919847 1839' '3430950483 304'
expect_files three_hounds '1140822560 34078893' '1947629903 26810' '3579125164 410'
expect_files rook '4205894114 532835' '1324492480 175973' '1179697155 419'
expect_files seven_by_seven '3868306055 240250' '1045673907 764' '3967684253 302'
expect_files five_by_five '316366687 812631' '1684543097 949' '4159646491 302'
expect_files corridors '373060569 532642' '1755827716 243' '3173089995 300'
