#!/bin/sh
# Tries shelves whose records are lost or edited, or that have links planted in them.
. "$(dirname "$0")/helpers.sh"

# Every command refuses a shelf whose last record is lost or edited, and none removes an input.
expect_damage() {
  for command in check status checkpoints history 'offer --run cat a' 'claim --tester true' \
    'explore --run cat --runs 1' 'recheck --run cat' 'recheck --run cat --dry-run'; do
    expect_exit 1 "$PROGRAM" damaged $command
    expect_text err "$1"
  done
  cmp b damaged/inputs/000002
}

printf 'a\n' > a
printf 'b\n\n\n\n' > b
expect_exit 0 "$PROGRAM" damaged init
expect_exit 0 "$PROGRAM" damaged offer --run cat a b
(cd damaged && sha256sum --check --quiet records.sha256)
mv damaged/records/000002.json record
expect_damage 'records/000002.json is missing'
sed 's/"size":5/"size":1/' record > damaged/records/000002.json
expect_damage "records/000002.json doesn't match its checksum"
cp record damaged/records/000002.json
expect_exit 0 "$PROGRAM" damaged check --run cat

# No link inside a shelf is followed, so one that's planted there can't expose or change a file.
for file in inputs/000001 records/000001.json records.sha256 tallies shelf.lock; do
  rm -rf planted
  cp -a damaged planted
  mv "planted/$file" outside
  cp outside before
  ln -s "$PWD/outside" "planted/$file"
  expect_exit 1 "$PROGRAM" planted claim --tester cat
  expect_text err link
  cmp before outside
done
