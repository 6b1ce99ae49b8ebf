#!/bin/sh
# Runs the built program, $PROGRAM, on the example.
set -eu
example=$(cd "$(dirname "$0")/../example" && pwd)
work=$(mktemp -d)
trap 'rm -rf "$work"' EXIT
cd "$work"

"$PROGRAM" "$example/scheme.json" "$example/season.json" > out
diff "$example/report.txt" out

# README.md shows the same report.
awk '/^```/ { is_shown = ($0 == "```text"); next } is_shown' "$example/../README.md" | diff - out

# The files in the wrong order are refused, and no report is printed.
code=0
"$PROGRAM" "$example/season.json" "$example/scheme.json" > out 2> err || code=$?
[ "$code" = 1 ]
[ ! -s out ]
grep -q 'in the scheme' err

# A report that can't be written isn't a success. Only some systems have a device that's always full.
if [ -c /dev/full ]; then
  code=0
  "$PROGRAM" "$example/scheme.json" "$example/season.json" > /dev/full 2> err || code=$?
  [ "$code" = 3 ]
  grep -q 'the report is incomplete' err

  code=0
  "$PROGRAM" --ledger "$example/scheme.json" "$example/season.json" > /dev/full 2> err || code=$?
  [ "$code" = 3 ]
  grep -q 'the ledger is incomplete' err
fi
