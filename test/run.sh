#!/bin/sh
# Tries the built program, $PROGRAM, with real child processes. It runs in an empty folder.
set -eu

# Runs a command, saves what it prints in the files out and err, and checks its exit code.
expect_exit() {
  expected_code=$1
  shift
  code=0
  "$@" > out 2> err || code=$?
  if [ "$code" != "$expected_code" ]; then
    echo "$*: expected exit code $expected_code, but got $code: $(cat err)"
    exit 1
  fi
}

expect_text() {
  grep -qF -- "$2" "$1" || { echo "expected '$2' in $1, but got: $(cat "$1")"; exit 1; }
}

# With cat as the simulator, an input is its own list of checkpoints.
printf 'a\n\n\nb\n' > bulky
printf 'b\na' > small
printf '\377\n' > binary
expect_exit 0 "$PROGRAM" s init
expect_exit 0 "$PROGRAM" s offer --run cat bulky
expect_exit 0 "$PROGRAM" s offer --run 'cat {}' --parent 1 small
[ "$(ls -A s/inputs)" = 000002 ]
cmp small s/inputs/000002

expect_exit 1 "$PROGRAM" s offer --run cat binary
expect_text out output-not-utf8
expect_exit 1 "$PROGRAM" s offer --run 'sh -c "echo c; kill -KILL $$"' small
expect_text out signal-9
expect_exit 1 "$PROGRAM" s offer --run 'sh -c "echo c; sleep 60"' --timeout 200ms small
expect_text out timeout
expect_exit 1 "$PROGRAM" s offer --run 'sh -c "echo c; sleep 60 &"' small
expect_text out left-a-process-running
expect_exit 1 "$PROGRAM" s offer --run ./absent small
expect_text err "can't run"
[ "$(ls -A s/inputs)" = 000002 ]

expect_exit 0 "$PROGRAM" --help
expect_text out usage
