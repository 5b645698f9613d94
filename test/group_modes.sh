#!/bin/sh
# Checks the modes of the files in a shelf that several users share.
. "$(dirname "$0")/helpers.sh"

# In a folder that's set up for a group, its members may change every file and folder.
mkdir group
chmod g+ws group
umask 002
expect_exit 0 "$PROGRAM" group init
expect_exit 0 "$PROGRAM" group offer --run cat bulky small
expect_exit 1 "$PROGRAM" group explore --run false --runs 1
expect_exit 0 "$PROGRAM" group recheck --run 'echo c'
[ -z "$(find group ! -perm -g+rw -o -type d ! -perm -g+xs)" ]
