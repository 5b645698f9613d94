#!/bin/sh
# Offers and rechecks the most that one run may list.
set -eu

seq -f 'core/unit/point-%.0f' 100000 > all

"$PROGRAM" s init
most='seq -f %0100.0f 1000000'
"$PROGRAM" s offer --run "sh -c '$most | sed 1s/^/x/'" --timeout 1m all | grep too-many-checkpoints
"$PROGRAM" s offer --run "$most" --timeout 1m all
"$PROGRAM" s check --run "$most" --timeout 1m | grep -F '1,000,000 checkpoints'
"$PROGRAM" s recheck --run "seq -f %0100.0f 500001 1500000" --timeout 1m > changes
tail -n 1 changes | grep -F '1,500,000 checkpoints (500,000 stale)'
