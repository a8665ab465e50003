#!/bin/sh
set -e
# Runs the built program, $PROGRAM, on the example desk.
desk="$(dirname "$0")/../examples/three-sites.json"

# The policies are played on several cores, which mustn't show in the report.
"$PROGRAM" compare "$desk" > first
"$PROGRAM" compare "$desk" > second
diff first second
grep -q '^Days to resolution' first

code=0
"$PROGRAM" compare missing.json 2> err || code=$?
test "$code" = 2
grep -q 'no such file or folder' err
