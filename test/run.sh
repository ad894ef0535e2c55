#!/bin/sh
# Tries the built program, $PROGRAM, in an empty folder.
set -e

"$PROGRAM" --help | grep -q usage

code=0
"$PROGRAM" plan 2> err || code=$?
test "$code" = 2
grep -q plan.json err
