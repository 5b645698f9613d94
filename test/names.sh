#!/bin/sh
# Tries checkpoints whose names are as long as allowed, or have a control character.
. "$(dirname "$0")/helpers.sh"

# The longest name that's allowed can be passed to a tester.
head -c 131000 /dev/zero | tr '\0' x > longest
expect_exit 0 "$PROGRAM" long init
expect_exit 1 "$PROGRAM" long offer --run 'cat {} {}' longest
expect_text out line-too-long
expect_exit 0 "$PROGRAM" long offer --run cat longest
expect_exit 0 "$PROGRAM" long claim --tester 'sh -c "printf %s $SHELF_CHECKPOINT"'
cmp longest out

# Only what's shown is escaped. The record and the tester get the real name.
printf 'x\001y' > odd
expect_exit 0 "$PROGRAM" escaped init
expect_exit 0 "$PROGRAM" escaped offer --run cat odd
expect_text escaped/records/000001.json '"x\u0001y"'
expect_exit 0 "$PROGRAM" escaped claim --tester 'sh -c "printf %s $SHELF_CHECKPOINT"'
cmp odd out
