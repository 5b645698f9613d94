#!/bin/sh
# Goes through a short session, and checks the whole of each answer.
. "$(dirname "$0")/helpers.sh"

printf 'reset\nfull\n\n\n' > a
printf 'idle\n' > b
printf 'full\nreset\n' > c
printf 'idle\nidle\n' > d
echo 'if mkdir ran 2> /dev/null; then echo lucky; fi; cat' > once
mkdir pool
: > pool/shelf.lock

expect_exit 1 "$PROGRAM" pool offer --run cat --name ann a b missing c
expect_output 'a: admitted as 1' 'b: admitted as 2'
expect_text err missing

expect_exit 0 "$PROGRAM" pool offer --run cat --name bo --parent 1 c
expect_output 'c: admitted as 3'

expect_exit 0 "$PROGRAM" pool history 3
expect_output \
  'input  parent  bytes  found     holds  tester' \
  '    1       -     13      2  replaced  ann' \
  '    3       1     11      0         2  bo'

tester="sh -c 'echo \$SHELF_PARENT \$SHELF_CHECKPOINT; cat - \"\$0\"; exit 5' {}"
expect_exit 5 "$PROGRAM" pool claim --tester "$tester"
expect_output '2 idle' idle idle

expect_exit 0 "$PROGRAM" pool offer --run 'sh once' d
expect_output "d: nothing gained, since a second run didn't reach the same checkpoints"

expect_exit 0 "$PROGRAM" pool status
expect_output '3 checkpoints covered by 2 inputs (16 bytes)' '3 admitted, 1 replaced' \
  'nobody is exploring'

# A folder in an example's place stays as it is.
mkdir -p blocked/failures/exit-1
: > blocked/shelf.lock
echo mine > blocked/failures/exit-1/note
expect_exit 1 "$PROGRAM" blocked explore --run false --runs 2 --seed 1
why="\"blocked/failures/exit-1\": it's a folder"
expect_output "from nothing: the command failed (exit-1). No example was kept: $why" \
  '2 runs with seed 1: 0 admitted, 2 failed' '0 checkpoints covered by 0 inputs (0 bytes)'
expect_text err 'every run failed'
[ "$(ls -A blocked/failures/exit-1)" = note ]
echo mine | cmp - blocked/failures/exit-1/note

mkdir used
echo mine > used/notes
expect_exit 1 "$PROGRAM" used init
expect_output
expect_text err 'other files'
