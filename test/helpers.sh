# What the shell scripts here share. Each tries the built program, $PROGRAM, in an empty folder.
set -eu

# Runs a command, saves what it prints in the files out and err, and checks its exit code.
expect_exit() {
  expected_code=$1
  shift
  code=0
  "$@" > out 2> err || code=$?
  if [ "$code" != "$expected_code" ]; then
    echo "$*: expected exit code $expected_code, but got $code: $(cat err)"
    exit 1
  fi
}

expect_text() {
  grep -qF -- "$2" "$1" || { echo "expected '$2' in $1, but got: $(cat "$1")"; exit 1; }
}

# Checks that the last command printed just these lines, or nothing if none are given.
expect_output() {
  for line in "$@"; do printf '%s\n' "$line"; done | diff - out
}

# With cat as the simulator, an input is its own list of checkpoints. These two reach a and b.
printf 'a\n\n\nb\n' > bulky
printf 'b\na' > small

# Makes the shelf s, on which input 2 has replaced input 1.
make_shelf() {
  expect_exit 0 "$PROGRAM" s init
  expect_exit 0 "$PROGRAM" s offer --run cat bulky
  expect_exit 0 "$PROGRAM" s offer --run 'cat {}' --parent 1 small
  [ "$(ls -A s/inputs)" = 000002 ]
  cmp small s/inputs/000002
}
