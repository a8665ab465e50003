#!/bin/sh
set -e
# Runs the built program, $PROGRAM, on the example desks.
desk="$(dirname "$0")/../examples/three-sites.json"

# The policies are played on several cores, which mustn't show in the report.
"$PROGRAM" compare "$desk" > first
"$PROGRAM" compare "$desk" > second
diff first second
grep -q '^Days to resolution' first

"$PROGRAM" compare "$(dirname "$desk")/business-hours.json" > business
grep -q '^  standard .*%$' business

code=0
"$PROGRAM" compare missing.json 2> err || code=$?
test "$code" = 2
grep -q 'no such file or folder' err

# Output that can't be written has an exit code of its own.
if [ -c /dev/full ]; then
  code=0
  "$PROGRAM" compare "$desk" > /dev/full 2> err || code=$?
  test "$code" = 3
  grep -q 'the output is incomplete' err
fi
