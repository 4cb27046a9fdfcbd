#!/bin/sh
# Expects the size that README.md gives for three hounds with a higher limit, which no list reaches.
# The built program is $PROGRAM. In a test build this takes about a minute, so the gate doesn't run it.
set -eu

folder=$(mktemp -d)
trap 'rm -r "$folder"' EXIT

"$PROGRAM" chase --hounds 3 -o "$folder/table"
"$PROGRAM" shrink "$folder/table" -o "$folder/rules" --max-rules 2000 2> "$folder/summary"
"$PROGRAM" check "$folder/rules" "$folder/table"
[ "$(wc -c < "$folder/rules")" -eq 10636 ]
tail -n 1 "$folder/summary" | grep -q '^wrote 332 rules '
