#!/bin/sh
# Expects the size that README.md gives for three hounds with a higher limit, which no list reaches.
# The built program is $PROGRAM, and this runs in an empty folder.
set -eu

"$PROGRAM" chase --hounds 3 -o table
"$PROGRAM" shrink table -o rules --max-rules 2000 2> summary
"$PROGRAM" check rules table
[ "$(wc -c < rules)" -eq 10638 ]
tail -n 1 summary | grep -q '^wrote 332 rules '
