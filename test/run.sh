#!/bin/sh
# Tries the built program, $PROGRAM, with real child processes. It runs in an empty folder.
set -eu

# Runs a command, saves what it prints in the files out and err, and checks its exit code.
expect_exit() {
  expected_code=$1
  shift
  code=0
  "$@" > out 2> err || code=$?
  if [ "$code" != "$expected_code" ]; then
    echo "$*: expected exit code $expected_code, but got $code: $(cat err)"
    exit 1
  fi
}

expect_text() {
  grep -qF -- "$2" "$1" || { echo "expected '$2' in $1, but got: $(cat "$1")"; exit 1; }
}

# With cat as the simulator, an input is its own list of checkpoints.
printf 'a\n\n\nb\n' > bulky
printf 'b\na' > small
printf '\377\n' > binary
expect_exit 0 "$PROGRAM" s init
expect_exit 0 "$PROGRAM" s offer --run cat bulky
expect_exit 0 "$PROGRAM" s offer --run 'cat {}' --parent 1 small
[ "$(ls -A s/inputs)" = 000002 ]
cmp small s/inputs/000002

expect_exit 1 "$PROGRAM" s offer --run cat binary
expect_text out output-not-text
expect_exit 1 "$PROGRAM" s offer --run 'sh -c "echo c; kill -KILL $$"' small
expect_text out signal-9
expect_exit 1 "$PROGRAM" s offer --run 'sh -c "echo c; sleep 60"' --timeout 200ms small
expect_text out timeout
expect_exit 1 "$PROGRAM" s offer --run 'sh -c "echo c; sleep 60 &"' small
expect_text out left-a-process-running
expect_exit 1 "$PROGRAM" s offer --run ./absent small
expect_text err "can't run"
[ "$(ls -A s/inputs)" = 000002 ]

# This simulator suspends its tester, once, until just after the time limit or long after it. The
# input isn't blamed.
cat > suspender <<'END'
if mkdir "suspended-$1" 2> /dev/null; then
  kill -STOP "$(cat pid)"
  sleep "$1"
  kill -CONT "$(cat pid)"
  sleep 60
fi
cat
END
for seconds in 2.5 5; do
  expect_exit 0 sh -c 'echo $$ > pid; exec "$PROGRAM" "$@"' sh \
    s offer --run "sh suspender $seconds" --timeout 2s bulky
  expect_text out 'nothing gained'
done

expect_exit 0 "$PROGRAM" --help
expect_text out usage

# A tester of the user's own gets the input, its id and its goal, and its exit code is passed on.
cat > tester <<'END'
echo "$SHELF_PARENT $SHELF_CHECKPOINT"
{ cat; printf '\nc\n'; } > variation
"$PROGRAM" s offer --run cat --parent "$SHELF_PARENT" variation
"$PROGRAM" s status
exit 7
END
expect_exit 7 "$PROGRAM" s claim --name ann --tester 'sh tester'
expect_text out '2 a'
expect_text out 'admitted as 3'
expect_text out 'ann         2  a'
expect_exit 0 "$PROGRAM" s status
expect_text out 'nobody is exploring'
expect_exit 1 "$PROGRAM" s claim --tester 'sh -c "sleep 60 &"'
expect_text err 'left a process running'

# Output that can't be written is an ordinary failure.
for command in check 'check --run true' 'explore --run true --runs 1' status checkpoints history \
  'offer --run cat small' 'recheck --run cat'; do
  expect_exit 1 sh -c '"$PROGRAM" "$@" > /dev/full' sh s $command
  expect_text err 'the disk is full'
done

# The longest name that's allowed can be passed to a tester.
head -c 131000 /dev/zero | tr '\0' x > longest
expect_exit 0 "$PROGRAM" long init
expect_exit 1 "$PROGRAM" long offer --run 'cat {} {}' longest
expect_text out line-too-long
expect_exit 0 "$PROGRAM" long offer --run cat longest
expect_exit 0 "$PROGRAM" long claim --tester 'sh -c "printf %s $SHELF_CHECKPOINT"'
cmp longest out

# Only what's shown is escaped. The record and the tester get the real name.
printf 'x\001y' > odd
expect_exit 0 "$PROGRAM" escaped init
expect_exit 0 "$PROGRAM" escaped offer --run cat odd
expect_text escaped/records/000001.json '"x\u0001y"'
expect_exit 0 "$PROGRAM" escaped claim --tester 'sh -c "printf %s $SHELF_CHECKPOINT"'
cmp odd out

# A run may list 1,000,000 different names, and its other failures are reported first.
expect_exit 0 "$PROGRAM" many init
expect_exit 1 "$PROGRAM" many offer --run 'seq 1000001' small
expect_text out 'small: the command failed (too-many-checkpoints)'
expect_exit 1 "$PROGRAM" many offer --run 'sh -c "seq 1000001; exit 3"' small
expect_text out 'small: the command failed (exit-3)'
expect_exit 1 "$PROGRAM" many offer --run 'sh -c "seq 1000001; kill -KILL $$"' small
expect_text out 'small: the command failed (signal-9)'
expect_exit 1 "$PROGRAM" many offer --run 'seq 1 10000000000' --timeout 1s small
expect_text out 'small: the command failed (timeout)'
expect_exit 0 "$PROGRAM" many offer --run 'sh -c "yes a | head -n 2000000"' small
expect_text out 'small: admitted as 1'

# The limit isn't on the shelf, which now gets one more than that.
expect_exit 0 "$PROGRAM" many offer --run 'seq 1000000' --timeout 1m small
expect_text out 'small: admitted as 2'
expect_exit 0 "$PROGRAM" many check
expect_text out 'ok: 1,000,001 checkpoints'

# A command that changes folder still finds its input, even if TMPDIR is relative.
expect_exit 0 "$PROGRAM" moved init
reader='sh -c "cd /; cat \"$0\"" {}'
for folder in t ./-t 'two words/../t' "$(printf 'not\377text')"; do
  mkdir -p "$folder"
  expect_exit 0 env TMPDIR="$folder" "$PROGRAM" moved offer --run "$reader" small
  expect_exit 0 env TMPDIR="$folder" "$PROGRAM" moved check --run "$reader"
  expect_exit 0 env TMPDIR="$folder" "$PROGRAM" moved claim --tester "$reader"
  cmp small out
done

# What a run leaves beside its copy isn't there for the next, and doesn't stay.
echo 'cat "$1" >> "$1.cov"; sort -u "$1.cov"' > cov
echo 'mkdir "$1.work" && cp "$1" "$1.work/trace" && cat "$1.work/trace"' > work
printf 'deep\nreset\n' > deep
printf 'reset\n' > reset
mkdir scratch
expect_exit 0 "$PROGRAM" littered init
expect_exit 0 env TMPDIR=scratch "$PROGRAM" littered offer --run 'sh cov {}' deep reset
expect_exit 0 env TMPDIR=scratch "$PROGRAM" littered recheck --run 'sh work {}'
[ "$(cat out)" = '2 checkpoints covered by 2 inputs (17 bytes)' ]
rmdir scratch

# An input may be a link that leads out of the temporary folder that this runs in.
ln -s "$(realpath "$0")" linked
expect_exit 0 "$PROGRAM" s offer --run true linked

# Every command refuses a shelf whose last record is lost or edited, and none removes an input.
expect_damage() {
  for command in check status checkpoints history 'offer --run cat a' 'claim --tester true' \
    'explore --run cat --runs 1' 'recheck --run cat' 'recheck --run cat --dry-run'; do
    expect_exit 1 "$PROGRAM" damaged $command
    expect_text err "$1"
  done
  cmp b damaged/inputs/000002
}

printf 'a\n' > a
printf 'b\n\n\n\n' > b
expect_exit 0 "$PROGRAM" damaged init
expect_exit 0 "$PROGRAM" damaged offer --run cat a b
(cd damaged && sha256sum --check --quiet records.sha256)
mv damaged/records/000002.json record
expect_damage 'records/000002.json is missing'
sed 's/"size":5/"size":1/' record > damaged/records/000002.json
expect_damage "records/000002.json doesn't match its checksum"
cp record damaged/records/000002.json
expect_exit 0 "$PROGRAM" damaged check --run cat

# No link inside a shelf is followed, so one that's planted there can't expose or change a file.
for file in inputs/000001 records/000001.json records.sha256 tallies shelf.lock; do
  rm -rf planted
  cp -a damaged planted
  mv "planted/$file" outside
  cp outside before
  ln -s "$PWD/outside" "planted/$file"
  expect_exit 1 "$PROGRAM" planted claim --tester cat
  expect_text err link
  cmp before outside
done

# In a folder that's set up for a group, its members may change every file and folder.
mkdir group
chmod g+ws group
umask 002
expect_exit 0 "$PROGRAM" group init
expect_exit 0 "$PROGRAM" group offer --run cat bulky small
expect_exit 1 "$PROGRAM" group explore --run false --runs 1
expect_exit 0 "$PROGRAM" group recheck --run 'echo c'
[ -z "$(find group ! -perm -g+rw -o -type d ! -perm -g+xs)" ]
