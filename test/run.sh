#!/bin/sh
# Tests the output and exit codes of the built program, $PROGRAM. It runs in an empty folder.
set -eu

# Runs a command, saves what it prints in the files out and err, and checks its exit code.
expect_exit() {
  expected_code=$1
  shift
  code=0
  "$@" > out 2> err || code=$?
  if [ "$code" != "$expected_code" ]; then
    echo "$*: expected exit code $expected_code, but got $code: $(cat err)"
    exit 1
  fi
}

expect_text() {
  grep -qF -- "$2" "$1" || { echo "expected '$2' in $1, but got: $(cat "$1")"; exit 1; }
}

# Half a million positions, which is enough for the search to score on samples.
expect_exit 0 "$PROGRAM" chase --hounds 2 -o two.table
expect_exit 0 "$PROGRAM" shrink two.table -o two.rules
expect_exit 0 "$PROGRAM" check two.rules two.table
expect_text out 'all 393,530 legal positions agree'

# The same table gives the same file, through pipes too.
"$PROGRAM" chase --hounds 2 | "$PROGRAM" shrink /dev/stdin -o /dev/stdout 2> err | cmp - two.rules

# The line about the limit stays out of a rules file that goes to standard output.
expect_exit 0 "$PROGRAM" shrink two.table -o few.rules --max-rules 3
"$PROGRAM" shrink two.table -o /dev/stdout --max-rules 3 2> err | cmp - few.rules
expect_text err '4 of 4 lists reached the limit of 3 rules'

expect_exit 0 "$PROGRAM" probe two.rules hounds a1 a8 h2
expect_text out caught

expect_exit 0 "$PROGRAM" chase -o one.table
expect_exit 0 "$PROGRAM" shrink one.table -o one.rules
[ "$(tail -n 1 err)" = 'wrote 13 rules and 128 exceptions in 389 bytes, for 6,903 legal positions' ]

# Takes the message and then the position.
expect_refused() {
  message=$1
  shift
  expect_exit 2 "$PROGRAM" probe one.rules "$@"
  [ ! -s out ]
  [ "$(cat err)" = "endrules: $message" ]
}

expect_refused 'hare and hound are both on c3' hounds c3 c3
expect_refused 'hare is on the wall at d6' hare d6 a1

expect_exit 1 "$PROGRAM" check two.rules one.table

head -c 1000 two.rules > cut.rules
expect_exit 2 "$PROGRAM" show cut.rules
expect_text err 'damaged'

expect_exit 0 "$PROGRAM" --help
expect_text out usage
