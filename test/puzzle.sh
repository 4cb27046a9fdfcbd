#!/bin/sh
# Shrinks the 8-puzzle, which has few legal positions, in the time of a minute on four cores. The
# built program is $PROGRAM, and this runs in an empty folder.
set -eu

here=$(cd "$(dirname "$0")" && pwd)

python3 "$here/puzzle_table.py" > table

# The limit is on processor time, since other scripts run beside this one.
(ulimit -t 240 && exec "$PROGRAM" shrink table -o rules)
[ "$(wc -c < rules)" -le 202000 ]
[ "$("$PROGRAM" check rules table)" = 'all 181,440 legal positions agree' ]
