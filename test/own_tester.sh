#!/bin/sh
# Runs a tester of the user's own that offers its variation back to the shelf.
. "$(dirname "$0")/helpers.sh"

make_shelf

# The tester gets the input, its id and its goal, and its exit code is passed on.
cat > tester <<'END'
echo "$SHELF_PARENT $SHELF_CHECKPOINT"
{ cat; printf '\nc\n'; } > variation
"$PROGRAM" s offer --run cat --parent "$SHELF_PARENT" variation
"$PROGRAM" s status
exit 7
END
expect_exit 7 "$PROGRAM" s claim --name ann --tester 'sh tester'
expect_text out '2 a'
expect_text out 'admitted as 3'
expect_text out 'ann         2  a'
expect_exit 0 "$PROGRAM" s status
expect_text out 'nobody is exploring'
expect_exit 1 "$PROGRAM" s claim --tester 'sh -c "sleep 60 &"'
expect_text err 'left a process running'
