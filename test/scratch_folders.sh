#!/bin/sh
# Checks the folder in which each run gets its copy of the input.
. "$(dirname "$0")/helpers.sh"

# A command that changes folder still finds its input, even if TMPDIR is relative.
expect_exit 0 "$PROGRAM" moved init
reader='sh -c "cd /; cat \"$0\"" {}'
for folder in t ./-t 'two words/../t' "$(printf 'not\377text')"; do
  mkdir -p "$folder"
  expect_exit 0 env TMPDIR="$folder" "$PROGRAM" moved offer --run "$reader" small
  expect_exit 0 env TMPDIR="$folder" "$PROGRAM" moved check --run "$reader"
  expect_exit 0 env TMPDIR="$folder" "$PROGRAM" moved claim --tester "$reader"
  cmp small out
done

# What a run leaves beside its copy isn't there for the next, and doesn't stay.
echo 'cat "$1" >> "$1.cov"; sort -u "$1.cov"' > cov
echo 'mkdir "$1.work" && cp "$1" "$1.work/trace" && cat "$1.work/trace"' > work
printf 'deep\nreset\n' > deep
printf 'reset\n' > reset
mkdir scratch
expect_exit 0 "$PROGRAM" littered init
expect_exit 0 env TMPDIR=scratch "$PROGRAM" littered offer --run 'sh cov {}' deep reset
expect_exit 0 env TMPDIR=scratch "$PROGRAM" littered recheck --run 'sh work {}'
[ "$(cat out)" = '2 checkpoints covered by 2 inputs (17 bytes)' ]
rmdir scratch
