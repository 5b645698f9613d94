#!/bin/sh
# Runs every command on a shelf of 100,000 checkpoints and 1,000 inputs, and on a 20 MB input.
set -eu

# With cat as the simulator, an input is its own list of checkpoints.
seq -f 'core/unit/point-%.0f' 100000 > all
{ cat all; yes core/unit/point-1 | head -n 1000000; } > bulky
mkdir parts
split -l 100 -a 3 all parts/

"$PROGRAM" s init
"$PROGRAM" s offer --run cat bulky
"$PROGRAM" s explore --run cat --runs 10 --seed 1 > /dev/null
"$PROGRAM" s check --run cat
rm -r s

"$PROGRAM" s init
"$PROGRAM" s offer --run cat bulky
"$PROGRAM" s offer --run cat --parent 1 parts/* > /dev/null
[ "$(ls s/inputs | wc -l)" = 1000 ]
"$PROGRAM" s status | grep -F '100,000 checkpoints covered by 1,000 inputs'
[ "$("$PROGRAM" s checkpoints | wc -l)" = 100001 ]
[ "$("$PROGRAM" s history | wc -l)" = 1002 ]
"$PROGRAM" s claim --tester true
"$PROGRAM" s explore --run cat --runs 200 --seed 1 > /dev/null
"$PROGRAM" s check --run cat

# Now every input also reaches 1,000 common checkpoints, and those that it had are renamed.
renamed="sh -c 'seq 1000; sed s/^/top./'"
"$PROGRAM" s recheck --run "$renamed" > changes
[ "$(grep -c '^core/unit/point-[0-9]*: stale$' changes)" = 100000 ]
[ "$(grep -c '^top.core/unit/point-[0-9]*: found by' changes)" -ge 100000 ]
"$PROGRAM" s claim --skip-stale --tester 'printenv SHELF_CHECKPOINT' | grep '^top\.'
"$PROGRAM" s explore --skip-stale --run true --runs 10 --turn 1
[ "$("$PROGRAM" s checkpoints | grep -c '^ *0  *0 .* stale  ')" = "$(grep -c ': stale$' changes)" ]
"$PROGRAM" s check --run "$renamed"
