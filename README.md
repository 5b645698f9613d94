# shelf

Lets independent random testers on Linux pool the inputs that reach new behavior, in a shared
folder. The shelf keeps the smallest known input for each checkpoint, steers testers toward rare
checkpoints that nobody else is exploring, and records which input led to which. There's no server.

## Try it

Build it with `stet release -o out/shelf`. demo/fifo is a toy simulator of a queue.

    out/shelf pool init
    out/shelf pool offer --run demo/fifo demo/seed
    for n in 1 2 3 4; do out/shelf pool explore --run demo/fifo --for 10s & done
    sleep 2; out/shelf pool status; wait
    out/shelf pool checkpoints
    out/shelf pool history 5
    out/shelf pool check --run demo/fifo

The collection is the plain files in pool/inputs/. To copy it while testers are running, hold the
shelf's lock:

    flock --shared pool/shelf.lock cp -r pool/inputs collection

## Your simulator

`--run` takes a command line, which is split by a shell's rules for quotes but isn't run by a shell.
The command gets the input on standard input, and each `{}` becomes the absolute path of a copy, as
in `--run './sim --stimulus {}'`. It prints the name of each checkpoint that it reached on a line of
its own, prints nothing else there, and exits with 0 within `--timeout` (10s). An input that makes
it fail isn't admitted, and `explore` keeps one example of each kind of failure in pool/failures/.

One run may list at most 1,000,000 different names, of at most 100,000,000 bytes in all once they're
trimmed. Repeats don't count. Beyond either limit, the run fails as `too-many-checkpoints`. The
shelf itself has no such limit.

## Commands

| `shelf SHELF …` | |
|-|-|
| `init` | Makes an empty shelf |
| `offer --run COMMAND FILE…` | Runs each file, and admits it if it adds a checkpoint or reaches one with fewer bytes |
| `explore --run COMMAND` | Claims inputs and offers random variations, until `--for`, `--runs` or Ctrl-C |
| `claim --tester COMMAND` | Claims an input for as long as a tester of your own runs |
| `status` | Shows the totals, and who is exploring what |
| `checkpoints` | Lists each checkpoint, rarest first, with the input that reached it *first* and its *holder*, the smallest |
| `history [ID]` | Lists every input ever admitted, or those that led to ID, with how many checkpoints each *found* first and *holds* now |
| `check [--run COMMAND]` | Checks the records, the collection's files, the tallies and the claims, and that each input still reaches what it holds |

`checkpoints`, `status` and `check` show a control character or a direction mark in a checkpoint's
name by its code, as in `\u{1}` or `\u{202e}`. Backslashes are shown as they are, so a name that
itself spells `\u{1}` looks like the other. Records and `SHELF_CHECKPOINT` have the real name.

A tester of your own gets its input as the simulator does, with the input's id in `SHELF_PARENT`
and the checkpoint in `SHELF_CHECKPOINT`. This one makes a single variation:

    out/shelf pool claim --tester 'sh -c "{ cat; echo fr; } > mine &&
      out/shelf pool offer --run demo/fifo --parent $SHELF_PARENT mine"'

Writers take turns with the shelf's lock, and wait for a tester that's suspended while it has it.
But once `--for` is up, counting from the start of the command, and a wait has lasted 10 s,
`explore` gives up and exits with 1. What it had admitted stays, and what it had yet to offer or
count is lost.

For several users, give the folder to their group with `chmod g+ws` before `init`, and have them
all use `umask 002`. The modes that this gives the files are tested, but a real second user isn't,
and nor is sharing over NFS.

## What's proved

These are about the shelf as its records describe it:

- No admission drops a checkpoint, or hands it to a larger input.
- Each checkpoint is credited to the one input that added it, and the credit never moves.
- An input whose parent, if it has one, is on record is admitted exactly when it adds a checkpoint
  or reaches one with fewer bytes. It then takes over just those checkpoints.
- The inputs to keep are exactly those that hold a checkpoint.
- No admission makes an input that would have gained nothing useful again, so a tester's old view of
  the shelf can't make it turn a good one down.
- Earlier history never changes, and a parent is always older than its child. The inputs that
  `history ID` works out are ID's chain of parents, all the way to a starting input.
- Given the list of current claims, a checkpoint is shared only if all are claimed, and an input
  only if all are busy. Among those that this leaves, none has had less attention than the one
  that's chosen. Attention is a checkpoint's own count of runs, plus 100 for each claim.

And these are about the steps of one process, whatever the disk and the simulator answer:

- The parent that `explore` names is the input that it has just varied: the one that it claimed, or
  one that was admitted during that turn. It names none only if it varied the empty input.
- An input is offered with its own bytes and parent, after two good runs, and with just the
  checkpoints that both listed. It's held back only if a run failed, or those gain nothing.
- An offer takes the lock, saves the input, and saves a record that has the input's true size, hash
  and parent and lists exactly the checkpoints that it gained. It admits nothing if there are none.
  Only after it has then saved the checksums does it remove inputs, and never one that holds
  a checkpoint in the records that it has read.
- However a wait for the lock ends, an offer or a claim only goes on if it got the lock.
- A tester takes the lock, looks for other claims, and chooses by those that it found. It gets the
  chosen checkpoint's smallest input, with bytes that have the hash on record. It removes only the
  claims that it found to have ended, and doesn't take the file of one that it found to be held.
- While a simulator's output is read, no more than 131,000 bytes of a line are kept, and no name is
  longer than that. No more than 1,000,000 names, or 100,000,000 bytes of them, are kept from one
  run, and the counts that a tester carries from run to run never have more than twice that. That
  a run fails just when it goes beyond a limit is only tested.

These proofs stop at the calls that lock, read and save. They say that the lock was taken, and not
that it's still held, or what reaches the disk.

## What's checked at run time

Each record that's read is checked against the rules and against its checksum in records.sha256,
and each input that's read against its record's hash and size. A failure is reported as damage.
That's meant for accidents, and won't stop someone who edits the checksums too.

## What's only tested

- That the lock and those steps keep the rules when testers run at once, are killed or lose power.
  That's tested by simulated faults, and by real testers that are killed at random.
- That Ctrl-C or SIGTERM leaves just the collection in inputs/, and that the next writer clears away
  what a kill has left there.
- That a claim lasts for the whole of a turn or of your tester's run, and ends with its process.
- That `status` and the other readers answer while a tester is suspended, and that writers go on
  once it's resumed or killed. A tester that's suspended while it has the lock does make them wait.
- That `explore --for` gives up on the lock at the right time, and leaves the shelf whole.
- That a run isn't blamed on its input because the tester was suspended.
- That a lost or edited record is noticed, and that every replaced input is removed.
- That `check` says "ok" only if the other commands work. That's tried with each file and folder of
  a shelf spoiled in turn.
- Reading the simulator's output, writing and reading records, finding the current claims, counting
  runs and claims, breaking ties in attention, making variations and printing reports.

Every command is tested on a shelf of 100,000 checkpoints and over 1,000 inputs, and `offer` and
`check` on the most that one run may list. Offering that much takes about 1 GB of memory.
