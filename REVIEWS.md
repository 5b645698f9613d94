# Reviews

## 2027-01-08, at 012c737

Two bugs, neither in `--skip-stale`. The commands below start from the project's top, with a new
shelf `pool`.

Tried with the built program:

- README.md's steps, with up to 24 testers at once, and a running `explore --skip-stale` across a
  recheck and a restored checkpoint.
- 7,000 random offers, rechecks, held claims and kills against a separate model, which agreed on
  every choice, tie, count, credit and recheck report.
- 201 kills, SIGTERMs and failed calls, injected in turn into `offer`, `claim` and `recheck`. Each
  left the shelf whole, and its checkpoints either as before or as after.
- Odd names, paths and options; simulators that flood, hang or spoil their input; files cut short;
  links; a shelf inside another, or swapped while in use; and the program as its own tester.
- A name of 131,000 bytes, 2,000,000 checkpoints with half of them stale, and 20,000 inputs.

### Bugs

1. **Files that one run leaves beside `{}` are there for the next input's run, and good inputs are
   deleted for it.** This simulator adds to a coverage file that's named after its input. Run by
   hand on any file, any number of times, it lists just what demo/fifo does.

       echo 'demo/fifo "$1" >> "$1.cov"; sort -u "$1.cov"' > cov
       printf wwww > four; printf r > one
       shelf pool offer --run 'sh cov {}' four one

   Right: both inputs stay, since `one` reaches only `reset` and `underflow`, and SPEC.md says that
   coverage never shrinks. Two separate `offer` commands do keep both. README.md calls `{}` "a
   copy", and doesn't warn that different inputs get the same path.

   Seen: exit 0 and no warning. `one` holds `level/1` to `level/4`, and `four` is deleted from the
   shelf. `check --run 'sh cov {}'` then says "input 2: didn't reach level/1", and so on. On a sound
   demo shelf of 16 inputs, `explore --run 'sh cov {}' --runs 2000 --seed 1` ended with "16
   checkpoints covered by 4 inputs (0 bytes)": only empty files were left. On a copy of that sound
   shelf, `recheck` deleted 10 of the 16.

2. **`claim` loses a failed tester's exit code, and says that it couldn't be run, if the tester
   leaves a process behind.** A script that starts a helper and then fails does that.

       shelf pool offer --run demo/fifo demo/seed
       shelf pool claim --tester 'sh -c "sleep 5 & exit 7"'

   Right: exit 7, as without the `sleep`. NOTES.md says "`claim` passes on its tester's code", and
   `offer` reports the same command as `exit-7`.

   Seen: "shelf: can't run sh: it exited with code 7", and exit 1. With `kill -9 $$` in place of
   `exit 7`, it's "can't run sh: it was killed by signal 9", and 1 in place of 137.

### For the owner to decide

Each of these was seen, and could hurt a user, but may be as you want it.

- **`--skip-stale` still claims stale checkpoints when testers outnumber the others** (the question
  in NOTES.md). In the ticket's 12-to-8 scene, with 17 checkpoints that aren't stale, 3 testers made
  no claim on `level/9` to `level/12`, and 24 testers made 62 in 15 s.
- **Starting testers before a recheck ends, as README.md allows, can lose an input that it would
  have kept.** Offer `full\n` and `nap\nreset\n` with `sed /nap/d`. With the new simulator
  `sed -e /full/d -e s/nap/full/`, a dry run says "full: moved from 1 to 2". But if `reset\n` is
  offered during the recheck, input 2 is deleted, and `full` goes stale.
- **A simulator that logs through `tee` mostly fails.** A bash script of
  `exec > >(tee sim.log); demo/fifo` exits just before its `tee` does. In three dry rechecks, 15, 15
  and 14 of 16 good inputs failed as `left-a-process-running`. That's the rule in NOTES.md, but
  the answer changes from run to run.
- **Replacing shelf.lock while a tester has it can destroy an admitted input.** A user who's waiting
  for a suspended tester may try that, and nothing warns against it. One `offer` was paused with
  the lock, the file was removed and made again, and a second `offer` was "admitted as 2". The first
  then overwrote inputs/000002 with its own bytes, and failed. `check` reports the damage, and
  offering the lost input again gives "nothing gained".
- **A copy made with hard links isn't separate.** After `cp -al pool trial` and one admission to
  `trial`, the untouched `pool` is "damaged: records/000002.json is missing". A snapshot is spoiled
  in the same way by an admission to its original. Deleting the spoiled shelf's records.sha256 mends
  it, though the message doesn't say so.

## 2027-01-09, at 5b743d6

Two more bugs, both in `claim`. The code is the same as in the review above, whose findings aren't
repeated. The commands start from the project's top, with a new shelf `pool` that has had
`offer --run demo/fifo demo/seed`.

Tried with the built program, where that review didn't look:

- A real terminal, with Ctrl-C, Ctrl-Z and `fg`; `nohup`; and 100 SIGTERMs to every process of an
  `explore` or a `recheck`, as a batch scheduler sends them. None saved a false example of a failure.
- What a command inherits, closed standard streams, an ignored SIGCHLD, low limits on file size and
  open files, and 23 simulators that end oddly, as by stopping themselves or signaling their group.
- Inputs from pipes and from the shelf itself, one of 2.3 GB, extreme seeds and times, a shelf
  cloned by git, and every Unicode character but NUL and newline as a name, through two rechecks.
- 200 testers on the demo, up to 100 on 100,000 checkpoints, and 40 that race to `init` and offer.
  Every `check` afterward said "ok". An `explore` of 20,000 runs leaked no memory or descriptors.

### Bugs

1. **Under `claim`, SIGTERM kills the tester after 1 s, even in the middle of an admission.** This
   tester calls `offer`, as README.md's does, and the admission takes about 3 s.

       truncate -s 1500M big
       shelf pool claim --tester 'shelf pool offer --run "echo new" big' &
       until [ $(ls -A pool/inputs | wc -l) = 2 ]; do sleep 0.01; done; kill $!; wait

   Right: `big` is admitted as 2. NOTES.md says that "a tester finishes the admission that it has
   begun, if that takes under 5 s", and README.md that "Ctrl-C or SIGTERM leaves just the collection
   in inputs/". The same `offer` does both when it's stopped in that way without `claim`.

   Seen: nothing is admitted. A half-saved file of 1.5 GB stays in pool/inputs/, and the scratch copy
   stays in the temporary folder. A 2-byte input is lost too if the disk is slow (0.6 s for each
   sync, by strace), and then inputs/000002 is left without a record, and nothing is printed.

2. **`claim` can't run a tester that uses the terminal**, such as one with a progress screen or a
   prompt. Type this at a terminal, in the foreground:

       shelf pool claim --tester 'python3 -c "import curses; curses.wrapper(id)"'

   Right: it runs and exits with 0, as it does by hand with the input on standard input. `claim` is
   for "a tester of your own", gives it the terminal as its output, and has no such limit in
   README.md or NOTES.md.

   Seen: exit 1, and "can't run python3: it needed the terminal, as to ask for a password, and wasn't
   given it". Before that comes advice that no user can follow: "To keep the child in the
   foreground, use group: :inherit". A tester that reads /dev/tty fails in the same way, and after
   `stty tostop` so does `--tester 'echo hi'`. Ctrl-Z doesn't reach a tester either: the shell says
   "Stopped", and the tester goes on working.

### For the owner to decide

Each of these was seen, and could hurt a user, but follows from what README.md or NOTES.md says, or
leaves open.

- **Two runs don't keep luck out of an `explore`.** With a simulator that also lists `overflow` in
  one run in ten, at random, 1,000 runs gave that checkpoint to an empty input and deleted the
  reliable one. No input that was left reached `overflow` with demo/fifo, and there was no warning.
- **After a change of simulator, an old example hides a new failure.** One version exited with 3 on
  `flush`, and the next on `overflow` only. After a recheck, `explore` had 330 failures, saved none,
  and said "The shelf's failures/exit-3 is an example". That was the old file, which now passes.
  README.md's steps for changing simulator don't say to clear failures/.
- **`explore --for` gives up on a lock that's only busy.** With `--for 20s`, 4 cores and the
  simulator `seq -f core/unit/point-%.0f 100000; demo/fifo`, none of 48 testers gave up, 5 of 64 did,
  and 54 of 100. They exit with 1, which loses what they had yet to offer or count. The notice
  points to a suspended tester, and there was none.
- **A recheck with the wrong command adds a checkpoint for good**, if that prints a line and exits
  with 0. `recheck --run 'echo usage: sim FILE'` made every real checkpoint stale, and exited with 0.
  The right command restored them, but `usage: sim FILE` stayed as a stale checkpoint, and drew more
  of the next `explore`'s claims than any other.
- **Copying a shelf back over its original can lose coverage unnoticed**, since a record with no
  checksum is trusted. After `cp -r pool home`, `home` admitted one input, and `pool` another and its
  child. After `cp -r home/. pool`, `check --run` said "ok", but a checkpoint was gone, and
  `history` gave that child the wrong parent.
- **`--for` doesn't cut a run short.** With a simulator that hangs, `--for 1s --timeout 15s` took
  15 s. A long `--timeout` could overrun a batch job's time.
