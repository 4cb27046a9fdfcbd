#!/bin/sh
# Takes a table of 33 million positions through each command, which needs about two minutes.
# Run it with the built program's path in PROGRAM.
set -eu

folder=$(mktemp -d)
trap 'rm -r "$folder"' EXIT

"$PROGRAM" chase --hounds 3 -o "$folder/table"
"$PROGRAM" shrink "$folder/table" -o "$folder/rules"
"$PROGRAM" check "$folder/rules" "$folder/table"
"$PROGRAM" show "$folder/rules" --exceptions > "$folder/exceptions"
"$PROGRAM" probe "$folder/rules" hounds a1 a8 h2 h3 > "$folder/answer"
[ "$(head -n 1 "$folder/answer")" = caught ]
[ "$(wc -c < "$folder/rules")" -lt 30000 ]
