#!/bin/sh
# Tests the help and the exit codes of the built program, $PROGRAM, with no server.
set -eu

"$PROGRAM" --help | grep -q -- '--fdr RATE'

code=0
env -u RESULTS_URL "$PROGRAM" v1 v2 --fdr 0.05 --quota 10 2> err || code=$?
test "$code" = 2
grep -q "RESULTS_URL isn't set" err
