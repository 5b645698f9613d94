# Reviews

## 2027-01-08, at 012c737

Two bugs, neither in `--skip-stale`. The commands below start from the project's top, with a new
shelf `pool`.

Tried with the built program:

- README.md's steps, with up to 24 testers at once, and a running `explore --skip-stale` across a
  recheck and a restored checkpoint.
- 7,000 random offers, rechecks, held claims and kills against a separate model, which agreed on
  every choice, tie, count, credit and recheck report.
- 201 kills, SIGTERMs and failed calls, injected in turn into `offer`, `claim` and `recheck`. Each
  left the shelf whole, and its checkpoints either as before or as after.
- Odd names, paths and options; simulators that flood, hang or spoil their input; files cut short;
  links; a shelf inside another, or swapped while in use; and the program as its own tester.
- A name of 131,000 bytes, 2,000,000 checkpoints with half of them stale, and 20,000 inputs.

### Bugs

1. **Files that one run leaves beside `{}` are there for the next input's run, and good inputs are
   deleted for it.** This simulator adds to a coverage file that's named after its input. Run by
   hand on any file, any number of times, it lists just what demo/fifo does.

       echo 'demo/fifo "$1" >> "$1.cov"; sort -u "$1.cov"' > cov
       printf wwww > four; printf r > one
       shelf pool offer --run 'sh cov {}' four one

   Right: both inputs stay, since `one` reaches only `reset` and `underflow`, and SPEC.md says that
   coverage never shrinks. Two separate `offer` commands do keep both. README.md calls `{}` "a
   copy", and doesn't warn that different inputs get the same path.

   Seen: exit 0 and no warning. `one` holds `level/1` to `level/4`, and `four` is deleted from the
   shelf. `check --run 'sh cov {}'` then says "input 2: didn't reach level/1", and so on. On a sound
   demo shelf of 16 inputs, `explore --run 'sh cov {}' --runs 2000 --seed 1` ended with "16
   checkpoints covered by 4 inputs (0 bytes)": only empty files were left. On a copy of that sound
   shelf, `recheck` deleted 10 of the 16.

2. **`claim` loses a failed tester's exit code, and says that it couldn't be run, if the tester
   leaves a process behind.** A script that starts a helper and then fails does that.

       shelf pool offer --run demo/fifo demo/seed
       shelf pool claim --tester 'sh -c "sleep 5 & exit 7"'

   Right: exit 7, as without the `sleep`. NOTES.md says "`claim` passes on its tester's code", and
   `offer` reports the same command as `exit-7`.

   Seen: "shelf: can't run sh: it exited with code 7", and exit 1. With `kill -9 $$` in place of
   `exit 7`, it's "can't run sh: it was killed by signal 9", and 1 in place of 137.

### For the owner to decide

Each of these was seen, and could hurt a user, but may be as you want it.

- **`--skip-stale` still claims stale checkpoints when testers outnumber the others** (the question
  in NOTES.md). In the ticket's 12-to-8 scene, with 17 checkpoints that aren't stale, 3 testers made
  no claim on `level/9` to `level/12`, and 24 testers made 62 in 15 s.
- **Starting testers before a recheck ends, as README.md allows, can lose an input that it would
  have kept.** Offer `full\n` and `nap\nreset\n` with `sed /nap/d`. With the new simulator
  `sed -e /full/d -e s/nap/full/`, a dry run says "full: moved from 1 to 2". But if `reset\n` is
  offered during the recheck, input 2 is deleted, and `full` goes stale.
- **A simulator that logs through `tee` mostly fails.** A bash script of
  `exec > >(tee sim.log); demo/fifo` exits just before its `tee` does. In three dry rechecks, 15, 15
  and 14 of 16 good inputs failed as `left-a-process-running`. That's the rule in NOTES.md, but
  the answer changes from run to run.
- **Replacing shelf.lock while a tester has it can destroy an admitted input.** A user who's waiting
  for a suspended tester may try that, and nothing warns against it. One `offer` was paused with
  the lock, the file was removed and made again, and a second `offer` was "admitted as 2". The first
  then overwrote inputs/000002 with its own bytes, and failed. `check` reports the damage, and
  offering the lost input again gives "nothing gained".
- **A copy made with hard links isn't separate.** After `cp -al pool trial` and one admission to
  `trial`, the untouched `pool` is "damaged: records/000002.json is missing". A snapshot is spoiled
  in the same way by an admission to its original. Deleting the spoiled shelf's records.sha256 mends
  it, though the message doesn't say so.
