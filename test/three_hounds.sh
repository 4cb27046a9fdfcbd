#!/bin/sh
# Takes a table of 33 million positions through each command of the built program, $PROGRAM. It runs
# in an empty folder.
set -eu

"$PROGRAM" chase --hounds 3 -o table
"$PROGRAM" shrink table -o rules
"$PROGRAM" check rules table
"$PROGRAM" show rules --exceptions > exceptions
"$PROGRAM" probe rules hounds a1 a8 h2 h3 > answer
[ "$(head -n 1 answer)" = caught ]
