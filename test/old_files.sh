#!/bin/sh
# Expects rules files in version 1 of the format to open, and to say what today's do. The built
# program is $PROGRAM, and this runs in an empty folder.
set -eu

here=$(cd "$(dirname "$0")" && pwd)
. "$here/pinned_tables.sh"

# Version 1 is version 3 without the two bytes that say which slips are refused (src/packed.stet).
to_version_1() {
  python3 -c '
import sys, zlib
rules = sys.stdin.buffer.read()
assert rules.startswith(b"ENDR\x03")
old = b"ENDR\x01" + rules[7:-4]
sys.stdout.buffer.write(old + zlib.crc32(old).to_bytes(4, "little"))'
}

for name in $pinned_tables; do
  echo "$name"
  print_table "$name" > table
  "$PROGRAM" shrink table -o rules 2> summary
  to_version_1 < rules > old.rules
  "$PROGRAM" check old.rules table
  "$PROGRAM" show rules > shown
  "$PROGRAM" show old.rules | diff shown -
done
