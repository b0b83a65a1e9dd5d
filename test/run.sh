#!/bin/sh
# Tests how the built program, $PROGRAM, starts.
set -e

"$PROGRAM" --help | grep -q -- --dry-run

code=0
env -u SERIES_URL "$PROGRAM" 2> err || code=$?
test "$code" = 2
grep -q SERIES_URL err
