#!/bin/sh
# Tries --help, an input that's a link, and output that can't be written.
. "$(dirname "$0")/helpers.sh"

make_shelf
expect_exit 0 "$PROGRAM" --help
expect_text out usage

# An input may be a link that leads out of the temporary folder that this runs in.
ln -s "$(realpath "$0")" linked
expect_exit 0 "$PROGRAM" s offer --run true linked

# Output that can't be written is an ordinary failure.
for command in check 'check --run true' 'explore --run true --runs 1' status checkpoints history \
  'offer --run cat small' 'recheck --run cat'; do
  expect_exit 1 sh -c '"$PROGRAM" "$@" > /dev/full' sh s $command
  expect_text err 'the disk is full'
done
