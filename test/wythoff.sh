#!/bin/sh
# Expects the size that README.md gives for Wythoff's game. same_files.sh has that of king and rook.
# The built program is $PROGRAM, and this runs in an empty folder.
set -eu

here=$(cd "$(dirname "$0")" && pwd)

python3 "$here/wythoff_table.py" > table
"$PROGRAM" shrink table -o rules
"$PROGRAM" check rules table
[ "$(wc -c < rules)" -eq 1002190 ]
