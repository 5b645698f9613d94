# Notes

## Open questions about the spec
None.

## Rules that must always hold
1. A checkpoint stays on the shelf, held by an input that's there, even if testers and rechecks
   replace inputs at the same time, or give up, or are killed, or the power fails.
2. Exactly one input has the credit for first reaching each checkpoint, and it never loses it, even
   in a recheck.
3. An input is admitted if, and only if, it reaches a new or stale checkpoint, or reaches another
   with fewer bytes than its holder. A checkpoint passes to a larger input only while it's stale, or
   by a recheck.
4. An input stays in the collection only while it holds some checkpoint, which may be a stale one.
5. The record of which input led to which is never rewritten, even by a recheck, and goes back to a
   starting input even through inputs that have been replaced.
6. A tester is never sent to a checkpoint that somebody is exploring while another is free, even a
   stale one.
7. A tester that dies doesn't keep its claim, and none of a tester's processes outlives its claim.
8. Whatever a simulator prints, and for however long, a tester keeps only a bounded amount of it.
9. A tester that gives up never takes the lock from another, and leaves the shelf whole.
10. If `check` says "ok", no command finds damage in that shelf as it stands.
11. A recheck's changes to checkpoints take effect all together or not at all, even if it's killed
    or races with testers or another recheck. Then every checkpoint that an input in the collection
    reached is held by the smallest such input, and just the others are stale.
12. No tester waits for a recheck's runs.
13. `--skip-stale` affects only what's claimed, and never whether an offered input is admitted. On a
    shelf with nothing stale, it changes no choice.
14. Nothing that one run leaves beside its copy is there for another run.
15. The example that `explore` names was seen to fail in that way, and one that does so again is
    kept.

## Other rules

### Runs
- All the testers of one shelf are assumed to run the same simulator at any one time.
- A checkpoint's name is trimmed of ASCII whitespace, and empty lines are skipped. A run fails if
  its output isn't UTF-8 or has a NUL or a line of over 131,000 bytes, since Linux couldn't pass
  such a name to a tester.
- A run that times out, is killed, exits with an error or leaves a process running is reported as
  that, whatever it printed. Otherwise the first fault in its output is the one that's reported.
- A run that fails is tried once more if its tester was suspended meanwhile. A pause with no signal,
  as in a frozen cgroup, is only noticed if it ends over 2 s after the run's `--timeout`.
- The path of a copy is different in every run. A tester that gets SIGKILL during a run leaves that
  run's scratch folder in the temporary folder.

### The collection
- The collection isn't always the fewest inputs that would cover every checkpoint.
- A tie in size goes to the input that was admitted first. An empty input is allowed.
- A crash or a failed write can leave an extra file in inputs/, which the next `offer`, `explore`,
  `claim` or `recheck` removes.
- `offer` stops at a file that it can't read, and keeps what it has already admitted.

### Claims and counts
- A checkpoint's *attention* is the runs that reached it, counting those of every tester, plus 100
  for each time it was claimed. A tie in attention goes to the oldest checkpoint.
- With `--skip-stale`, the checkpoints that are passed over get no count, and a stale one that's
  taken under rule 6 is chosen and counted as usual. An input that another tester has claimed for a
  stale checkpoint still counts as busy.
- A claim is on a checkpoint, and outlasts the replacement of its input, a recheck and the
  suspension of its tester.
- On an empty shelf, `explore` varies the empty input, and `claim` fails.
- Runs are added to the shared counts at the end of a turn or an `offer`, or sooner if together they
  have listed more than one run may. So a tester that's killed loses its latest, as does an `offer`
  that stops early. The second run of a promising input isn't counted, and nor is a failed run or
  the run of an old example, which admits nothing. Deleting the file `tallies` starts the counts
  again.

### The lock and signals
- A writer that has waited 10 s for the lock says so, once. Only `explore --for` ever gives up. It
  has given that notice by then, and prints no totals.
- `status`, `checkpoints`, `history`, `check` and `recheck --dry-run` never wait for a tester, or
  hold one up. `status` may leave out a claim that begins or ends while it looks.
- At Ctrl-C, SIGTERM or SIGHUP, a tester finishes the admission that it has begun, if that takes
  under 5 s. A second Ctrl-C counts as a crash.
- After such a signal, `explore` waits for the lock until 4.5 s have passed. It prints its totals
  even if it couldn't count its latest runs by then.
- Under `claim`, a second Ctrl-C kills the tester's processes at once, as SIGKILL does. They may
  inherit descriptor 10, which keeps the claim until they're gone.
- A Ctrl-C or a Ctrl-Z that reaches a tester also interrupts or stops the script around `claim`.
- Rule 7 can't cover a process that the user may not kill, as under sudo, or SIGKILL to the
  `stet-exec` process that watches over the tester's.

### Rechecks
- A recheck doesn't give a second run to an input whose first has failed. The checkpoints that an
  input finds are in the order of its first run.
- An input that's replaced during a recheck wins no checkpoint and adds to no count. If it had
  already failed, that's still reported, and its copy is still kept.
- A recheck that changes no checkpoint leaves the records and the counts as they are, and still
  keeps copies of the inputs that failed. One that's stopped early may leave such copies too.
- When a recheck starts the counts again, testers drop the runs that they had yet to add.
- A recheck that changes a checkpoint has a record of its own, so from then on a record's number
  isn't its input's id. Releases from before `recheck` say that it "can't be read as a record".

### The shelf's files
- `init` refuses a folder that has other files, and leaves an existing shelf's files as they are.
- A shelf whose records or inputs are found missing or edited is reported as damaged, and isn't
  repaired. Restore the file, or offer its inputs to a new shelf.
- A record is known to be missing or edited by its line in `records.sha256`, which is written before
  the admission or recheck is reported. A record that has no line yet is trusted, by `check` too. If
  a crash or an older release left a line out, or the file is deleted, the next writer takes the
  records as they are, and adds it. While there's no such file, an input that has no record is
  reported as damage, and isn't removed.
- `check` also fails if the lock file or a subfolder is something else, such as a link. It doesn't
  try whether its user may write to the shelf.
- No link inside a shelf is followed. A shelf can't be changed through a link that leads out of the
  temporary folder, so name it by its real path there.
- A shelf may lose its empty folders, as it does in git. failures/ can be removed to get new
  examples, though one `explore` saves each kind of failure only once.
- Replacing an example waits for the shelf's lock. If another tester has saved one meanwhile, that
  one is run in turn. A link, a folder or a file that the user may not read or replace is left in
  an example's place, and `explore` says "No example was kept" and goes on.

### What's printed
- The invisible marks U+200E, U+200F and U+061C are escaped in a name, in every command.
- The exit code is 2 for a wrong command line, and 1 for any other failure. That includes an `offer`
  in which any run failed, an `explore` in which all did, and a `check` that found a fault. An input
  that gains nothing isn't a failure. If a signal killed the tester, `claim` gives 128 plus its
  number.
