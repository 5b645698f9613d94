#!/bin/sh
# Tries real simulators that fail in each way, and one that suspends its tester.
. "$(dirname "$0")/helpers.sh"

make_shelf
printf '\377\n' > binary
expect_exit 1 "$PROGRAM" s offer --run cat binary
expect_text out output-not-text
expect_exit 1 "$PROGRAM" s offer --run 'sh -c "echo c; kill -KILL $$"' small
expect_text out signal-9
expect_exit 1 "$PROGRAM" s offer --run 'sh -c "echo c; sleep 60"' --timeout 200ms small
expect_text out timeout
expect_exit 1 "$PROGRAM" s offer --run 'sh -c "echo c; sleep 60 &"' small
expect_text out left-a-process-running
expect_exit 1 "$PROGRAM" s offer --run ./absent small
expect_text err "can't run"
[ "$(ls -A s/inputs)" = 000002 ]

# This simulator suspends its tester, once, until just after the time limit or long after it. The
# input isn't blamed.
cat > suspender <<'END'
if mkdir "suspended-$1" 2> /dev/null; then
  kill -STOP "$(cat pid)"
  sleep "$1"
  kill -CONT "$(cat pid)"
  sleep 60
fi
cat
END
for seconds in 2.5 5; do
  expect_exit 0 sh -c 'echo $$ > pid; exec "$PROGRAM" "$@"' sh \
    s offer --run "sh suspender $seconds" --timeout 2s bulky
  expect_text out 'nothing gained'
done
