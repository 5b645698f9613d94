#!/bin/sh
# Tries runs that list as many names as one may, and more.
. "$(dirname "$0")/helpers.sh"

# A run may list 1,000,000 different names, and its other failures are reported first.
expect_exit 0 "$PROGRAM" many init
expect_exit 1 "$PROGRAM" many offer --run 'seq 1000001' small
expect_text out 'small: the command failed (too-many-checkpoints)'
expect_exit 1 "$PROGRAM" many offer --run 'sh -c "seq 1000001; exit 3"' small
expect_text out 'small: the command failed (exit-3)'
expect_exit 1 "$PROGRAM" many offer --run 'sh -c "seq 1000001; kill -KILL $$"' small
expect_text out 'small: the command failed (signal-9)'
expect_exit 1 "$PROGRAM" many offer --run 'seq 1 10000000000' --timeout 1s small
expect_text out 'small: the command failed (timeout)'
expect_exit 0 "$PROGRAM" many offer --run 'sh -c "yes a | head -n 2000000"' small
expect_text out 'small: admitted as 1'

# The limit isn't on the shelf, which now gets one more than that.
expect_exit 0 "$PROGRAM" many offer --run 'seq 1000000' --timeout 1m small
expect_text out 'small: admitted as 2'
expect_exit 0 "$PROGRAM" many check
expect_text out 'ok: 1,000,001 checkpoints'
