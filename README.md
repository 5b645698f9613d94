# shelf

Lets independent random testers on Linux pool the inputs that reach new behavior, in a shared
folder. The shelf keeps the smallest known input for each checkpoint, steers testers toward rare
checkpoints that nobody else is exploring, and records which input led to which. There's no server.

## Try it

Build it with `stet release -o out/shelf`. demo/fifo is a toy simulator of a queue.

    out/shelf pool init
    out/shelf pool offer --run demo/fifo demo/seed
    for n in 1 2 3 4; do out/shelf pool explore --run demo/fifo --for 10s & done
    sleep 2; out/shelf pool status; wait
    out/shelf pool checkpoints
    out/shelf pool history 5
    out/shelf pool check --run demo/fifo

The collection is the plain files in pool/inputs/. To copy it while testers are running, hold the
shelf's lock:

    flock --shared pool/shelf.lock cp -r pool/inputs collection

## Your simulator

`--run` takes a command line, which is split by a shell's rules for quotes but isn't run by a shell.
The command gets the input on standard input, and each `{}` becomes the absolute path of a copy, as
in `--run './sim --stimulus {}'`. It prints the name of each checkpoint that it reached on a line of
its own, prints nothing else there, and exits with 0 within `--timeout` (10s). An input that makes
it fail isn't admitted, and `explore` keeps one example of each kind of failure in pool/failures/.
When it first meets a kind that already has an example, it runs that once. If it no longer fails in
that way, the input that has just failed takes its place.

Every run finds its copy alone in a new temporary folder, which is removed afterward with whatever
the run left there. Files that a simulator keeps anywhere else are yours to clear.

One run may list at most 1,000,000 different names, of at most 100,000,000 bytes in all once they're
trimmed. Repeats don't count. Beyond either limit, the run fails as `too-many-checkpoints`. The
shelf itself has no such limit.

## Changing simulator

When the design changes, some inputs stop reaching the checkpoints that they hold. To carry the
shelf over, with its history and credit:

1. Stop the testers that run the old simulator.
2. Preview the changes. This changes nothing, and never waits for the lock.
3. Recheck. Testers on the new simulator may start before this ends, and don't wait for its runs.
   If they admit inputs faster than it can run them, it keeps going. Stopping them lets it finish.
4. Look in pool/failures/, where `input-ID` is a copy of each input that failed.
5. Go on exploring with the new simulator. If the change has put the stale checkpoints out of reach
   for good, give `explore` and `claim` the option `--skip-stale`, or those will look the rarest and
   draw the testers' claims. Leave it off if you want testers to find new ways to reach them.

This deepens the demo's queue from 8 to 12:

    sed 's/== 8/== 12/g' demo/fifo > deeper; chmod +x deeper
    out/shelf pool recheck --run ./deeper --dry-run
    out/shelf pool recheck --run ./deeper
    out/shelf pool explore --run ./deeper --for 10s
    out/shelf pool check --run ./deeper

Going back to 8 leaves `level/9` to `level/12` stale, and nothing can reach them again:

    out/shelf pool recheck --run demo/fifo
    out/shelf pool explore --run demo/fifo --skip-stale --for 10s

`recheck` runs each input in the collection twice, including any that's admitted meanwhile. An input
reaches what both runs list, or nothing if one fails, and then the exit code is 1. After the
failures, there's a line for each checkpoint that changed:

| `NAME: …` | |
|-|-|
| `moved from OLD to NEW` | Another input is now the smallest that reaches it |
| `stale` | No input reaches it. It keeps its credit and its holder, and can still be claimed |
| `restored by ID` | It was stale, and this is the smallest input that reaches it |
| `found by ID` | It's new, and the smallest input that reaches it also gets the credit |

Inputs that are left holding nothing are replaced. If any checkpoint changed, the counts start
again, with one run for each input that reached it. From then on, an input of any size that reaches
a stale checkpoint is admitted and takes it over. `checkpoints` shows `stale` in place of its bytes,
and `check --run` passes over it.

A tester with `--skip-stale` chooses as usual among the checkpoints that aren't stale at each claim.
There's one exception: if all of those are claimed and a stale one is free, it takes that and
doesn't share. What it offers is admitted like any other input, even for a stale checkpoint. The
option isn't kept on the shelf, so testers with and without it can work side by side.

If the shelf has inputs and none reaches anything, the simulator is probably broken, so `recheck`
changes nothing and exits with 1. Once a recheck has changed a checkpoint, releases from before
`recheck` refuse the shelf as damaged, so upgrade every tester first.

## Commands

| `shelf SHELF …` | |
|-|-|
| `init` | Makes an empty shelf |
| `offer --run COMMAND FILE…` | Runs each file, and admits it if it adds a checkpoint, or reaches one that's stale or with fewer bytes |
| `explore --run COMMAND [--skip-stale]` | Claims inputs and offers random variations, until `--for`, `--runs` or Ctrl-C |
| `claim --tester COMMAND [--skip-stale]` | Claims an input for as long as a tester of your own runs |
| `status` | Shows the totals, and who is exploring what |
| `checkpoints` | Lists each checkpoint, rarest first, with the input that reached it *first* and its *holder*, the smallest |
| `history [ID]` | Lists every input ever admitted, or those that led to ID, with how many checkpoints each *found* first and *holds* now |
| `check [--run COMMAND]` | Checks the records, the collection's files, the tallies and the claims, and that each input still reaches what it holds |
| `recheck --run COMMAND [--dry-run]` | Runs the collection again, and gives each checkpoint to the smallest input that now reaches it |

`checkpoints`, `status`, `check` and `recheck` show a control character or a direction mark in a
checkpoint's name by its code, as in `\u{1}` or `\u{202e}`. Backslashes are shown as they are, so a
name that itself spells `\u{1}` looks like the other. Records and `SHELF_CHECKPOINT` have the real
name.

A tester of your own gets its input as the simulator does, with the input's id in `SHELF_PARENT`
and the checkpoint in `SHELF_CHECKPOINT`. This one makes a single variation:

    out/shelf pool claim --tester 'sh -c "{ cat; echo fr; } > mine &&
      out/shelf pool offer --run demo/fifo --parent $SHELF_PARENT mine"'

`claim` exits with its tester's code. Any process that the tester leaves running is killed and
reported, and then 0 becomes 1. At Ctrl-C, SIGTERM or SIGHUP, the tester and its processes get
SIGTERM, and have 5 s to finish before they're killed. The claim lasts until they're gone.

At a terminal, a tester can prompt on /dev/tty and draw a screen, and Ctrl-Z and `fg` pause and
resume it. It has the terminal from the start if `claim` is a job by itself and prints there. In a
script or a pipeline, it gets the terminal when it first needs it, as to read it or change its
settings. While it has the terminal, Ctrl-C reaches it as SIGINT in place of SIGTERM, and it has the
same 5 s.

So that its processes always end with the claim, a tester has a process group of its own. That has
these limits:

- While it has the terminal, the rest of its script or pipeline, such as a pager, can't use it. If
  `claim` gets SIGKILL just then, they don't get it back.
- If it needs the terminal in the background, a `claim` that leads its job stops until `fg`. Any
  other, as in a script, stops the tester and exits with 1. So does one whose script has another
  tester on the terminal. Run such testers in the foreground, one at a time.
- As in a shell script, a command under `timeout` is stopped if it uses the terminal, and `claim`
  can't tell. Write `timeout --foreground`.

Writers take turns with the shelf's lock, and wait for a tester that's suspended while it has it.
But once `--for` is up, counting from the start of the command, and a wait has lasted 10 s,
`explore` gives up and exits with 1. What it had admitted stays, and what it had yet to offer or
count is lost. At Ctrl-C, SIGTERM or SIGHUP, `explore` stops within 5 s, and says so if a busy lock
kept it from counting its latest runs.

For several users, give the folder to their group with `chmod g+ws` before `init`, and have them
all use `umask 002`. The modes that this gives the files are tested, but a real second user isn't,
and nor is sharing over NFS.

## What's proved

These are about the shelf as its records describe it:

- No admission or recheck drops a checkpoint. No admission makes one stale, or hands it to a larger
  input unless it was stale.
- Each checkpoint is credited to the one input that added it, and the credit never moves.
- An input whose parent, if it has one, is on record is admitted exactly when it adds a checkpoint,
  reaches a stale one or reaches one with fewer bytes. It then takes over just those checkpoints,
  and they aren't stale.
- Given what each input reached, a recheck gives every checkpoint that an input in the collection
  reached to the smallest such input, or the earliest on a tie. Just the others are stale, and they
  keep their holders. It admits nothing, and brings back no input that was replaced. It blames the
  simulator exactly when the shelf has checkpoints and the collection reached nothing.
- The inputs to keep are exactly those that hold a checkpoint.
- No admission makes an input that would have gained nothing useful again, so between rechecks a
  tester's old view of the shelf can't make it turn a good one down.
- Earlier history never changes, and a parent is always older than its child. The inputs that
  `history ID` works out are ID's chain of parents, all the way to a starting input.
- Given the list of current claims, a tester shares a checkpoint only if all are claimed, stale ones
  included. That holds with `--skip-stale` too.
- It shares an input only if every input holds a claimed checkpoint. Of the checkpoints that these
  two rules allow, it gets one with the least attention: its runs, plus 100 for each claim.
- With `--skip-stale`, it chooses in the same way among the checkpoints that aren't stale, so it may
  share an input while a stale checkpoint's is free. It gets a stale checkpoint only if that one is
  free and all that aren't stale are claimed, or if all are stale. The option changes only a choice
  that would have been stale.

And these are about the steps of one process, whatever the disk and the simulator answer:

- The parent that `explore` names is the input that it has just varied: the one that it claimed, or
  one that was admitted during that turn. It names none only if it varied the empty input.
- An input is offered with its own bytes and parent, after two good runs, and with just the
  checkpoints that both listed. It's held back only if a run failed, or those gain nothing.
- `explore` only asks to replace an example that it has just run, and seen not to fail in that way.
  That no other is replaced, and that the new one is the input that failed, are only tested.
- An offer takes the lock, saves the input, and saves a record that has the input's true size, hash
  and parent and lists exactly the checkpoints that it gained. It admits nothing if there are none.
  Only after it has then saved the checksums does it remove inputs, and never one that holds
  a checkpoint in the records that it has read.
- A recheck takes an input to reach just what two runs of its bytes both listed, or nothing if one
  failed. It works out its changes after taking the lock, and only if it has a result for every
  input that's in the collection then. It saves them as one record, and removes inputs only after
  that and the checksums. A dry run takes no lock, and writes only the simulator's copies.
- However a wait for the lock ends, an offer, a claim or a recheck only goes on if it got the lock.
- A tester takes the lock, looks for other claims, and chooses by those that it found. It gets the
  input that holds the chosen checkpoint, with bytes that have the hash on record. It removes only
  the claims that it found to have ended, and doesn't take the file of one that it found to be held.
- While a simulator's output is read, no more than 131,000 bytes of a line are kept, and no name is
  longer than that. No more than 1,000,000 names, or 100,000,000 bytes of them, are kept from one
  run, and the counts that a tester carries from run to run never have more than twice that. That
  a run fails just when it goes beyond a limit is only tested.

These proofs stop at the calls that lock, read, save and remove files, and that run the simulator.
They say that the lock was taken, and not that it's still held, or what reaches the disk. And an
input "reaches" whatever its runs listed. If a list also depends on luck, or on files that an
earlier run left outside its copy's folder, a good input can be deleted for one that doesn't reach
its checkpoints.

## What's checked at run time

Each record that's read is checked against the rules and against its checksum in records.sha256,
and each input that's read against its record's hash and size. A failure is reported as damage.
That's meant for accidents, and won't stop someone who edits the checksums too.

## What's only tested

- That the lock and those steps keep the rules when testers run at once, are killed or lose power.
  That's tested by simulated faults, and by real testers that are killed at random.
- That a recheck and its new counts take effect all together or not at all, if it's killed, loses
  power or races with testers or another recheck, and that testers don't wait for its runs.
- That `--skip-stale` gets from the command line to each claim, adds nothing to the counts of the
  checkpoints that it passes over, and follows a recheck from the next turn.
- That an input which fails in a recheck is copied, that running testers follow the result, and that
  its record is one that older releases can't read.
- That Ctrl-C or SIGTERM leaves just the collection in inputs/, and that the next writer clears away
  what a kill has left there, without taking a good input for a half-saved one.
- That a claim lasts for the whole of a turn or of your tester's run, and ends with its process.
- That your tester's processes have 5 s to finish and never outlive its claim, even if `claim` is
  killed, and that its exit code is passed on.
- Prompts, screens, Ctrl-C and Ctrl-Z, which are tried with a real shell on a terminal.
- That `status` and the other readers answer while a tester is suspended, and that writers go on
  once it's resumed or killed. A tester that's suspended while it has the lock does make them wait.
- That `explore --for` gives up on the lock at the right time, and leaves the shelf whole, and that
  at a signal `explore` ends in time, and counts each run once or says that it couldn't.
- That every run finds its copy alone in its folder, whatever earlier runs left there.
- That the example which `explore` names was seen to fail in that way, that it's replaced whole, and
  that explorers which meet it at once keep the first new one.
- That a run isn't blamed on its input because the tester was suspended.
- That a lost or edited record is noticed, and that every replaced input is removed.
- That `check` says "ok" only if the other commands work. That's tried with each file and folder of
  a shelf spoiled in turn.
- Reading the simulator's output, writing and reading records, finding the current claims, counting
  runs and claims, breaking ties in attention, the order of a recheck's new checkpoints, making
  variations and printing reports.

Every command is tested on a shelf of 100,000 checkpoints and over 1,000 inputs, and `offer`,
`check` and `recheck` on the most that one run may list. Offering that much takes about 1 GB of
memory, and rechecking it about 1.5 GB. A recheck also takes 4 bytes for each checkpoint that each
input reaches, so 1,000 inputs that each reach 100,000 take about 500 MB.
