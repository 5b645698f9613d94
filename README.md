# shelf

`shelf` is a Linux program for a group that runs many random testers against its own simulator.
Left alone, the testers keep rediscovering the same things. With `shelf`, they pool their useful
inputs in a shared folder, called the shelf, and spread their effort toward rare cases. The result
is a compact collection of tests, with a record of which input led to which. There's no server.

- A **checkpoint** is a name for something that an input made the simulator do, such as `overflow`.
  You supply a command that runs one input and prints the checkpoints that it reached.
- A checkpoint's **holder** is the smallest input known to reach it. An input is *admitted* to the
  shelf if it reaches a new checkpoint, or reaches one with fewer bytes than its holder. Once an
  input holds nothing, it has been *replaced*: its bytes are deleted, and its record stays. The
  input that reached a checkpoint first keeps the *credit* for it.
- A **claim** tells the other testers that one is exploring a checkpoint, by varying its holder. A
  tester is sent to a rarely reached checkpoint that nobody has claimed. If all are claimed, testers
  share them, and nobody waits.

## Build a collection

Run these from the project's top. demo/fifo is a toy simulator of a queue with eight slots. First
build the program, make a shelf named pool, and offer it an input to start from:

    stet release -o out/shelf
    out/shelf pool init
    out/shelf pool offer --run demo/fifo --name ann demo/seed

`explore` is the built-in tester. It claims a checkpoint, tries random variations of its holder, and
offers those that gain something:

    out/shelf pool explore --run demo/fifo --name bo --runs 300 --seed 1

It prints a line for each input that's admitted, and ends with these:

    300 runs with seed 1: 10 admitted, 0 failed
    12 checkpoints covered by 10 inputs (84 bytes)

Now list the checkpoints, with the rarest first, and then the inputs that led to input 9, which
overflows the queue:

    out/shelf pool checkpoints
    out/shelf pool history 9

The history shows how many checkpoints each input *found* first, and how many it *holds* now:

    input  parent  bytes  found  holds  tester
        1       -     47      4      2  ann
        2       1      0      0      1  bo
        3       2      2      1      1  bo
        6       3      7      4      1  bo
        9       6      9      2      2  bo

Any number of testers can use the shelf at once. This runs four, shows what each has claimed, and
then checks that every holder still reaches its checkpoints:

    for n in 1 2 3 4; do out/shelf pool explore --run demo/fifo --for 10s & done
    sleep 2; out/shelf pool status; wait
    out/shelf pool check --run demo/fifo

The collection is the plain files in pool/inputs/. To copy it while testers are running, hold the
shelf's lock:

    flock --shared pool/shelf.lock cp -r pool/inputs collection

## How far you can trust it

The shelf's rules are proved, as they apply to its records. No checkpoint is ever dropped, and each
is credited to exactly one input. An input is admitted only if it gains something, and history is
never rewritten. Given the list of current claims, a tester shares a checkpoint only if all are
claimed.

It's only tested that the files keep to those rules when testers run at once, are killed or lose
power. Finding the current claims, running your commands and printing the reports are only tested
too. [What's proved](#whats-proved) and [What's only tested](#whats-only-tested) have the full
lists. Read the [limits](#limits) before you rely on a shelf.

## Commands

| `shelf SHELF …` | |
|-|-|
| `init` | Makes an empty shelf |
| `offer --run COMMAND FILE…` | Runs each file, and admits it if it adds a checkpoint, or reaches one that's stale or with fewer bytes |
| `explore --run COMMAND [--skip-stale]` | Claims inputs and offers random variations, until `--for`, `--runs` or Ctrl-C |
| `claim --tester COMMAND [--skip-stale]` | Claims an input for as long as a tester of your own runs |
| `status` | Shows the totals, and who is exploring what |
| `checkpoints` | Lists each checkpoint, rarest first, with the input that reached it *first* and its *holder*, the smallest |
| `history [ID]` | Lists every input ever admitted, or those that led to ID, with how many checkpoints each *found* first and *holds* now |
| `check [--run COMMAND]` | Checks the records, the collection's files, the tallies and the claims, and that each input still reaches what it holds |
| `recheck --run COMMAND [--dry-run]` | Runs the collection again, and gives each checkpoint to the smallest input that now reaches it |

Add `--help` to a command to see all of its options. A checkpoint is *stale* if a recheck found that
no input reaches it any more, as [Changing simulator](#changing-simulator) explains.

## Your simulator

`--run` takes a command line, which is split by a shell's rules for quotes but isn't run by a shell.
The command gets the input on standard input, and each `{}` becomes the absolute path of a copy, as
in `--run './sim --stimulus {}'`. It prints the name of each checkpoint that it reached on a line of
its own, prints nothing else there, and exits with 0 within `--timeout` (10s). An input that looks
useful is run a second time, and only the checkpoints that both runs list count.

An input that makes the command fail isn't admitted, and `explore` keeps one example of each kind of
failure in pool/failures/. When it first meets a kind that already has an example, it runs that
once. If the example no longer fails in that way, the input that has just failed takes its place.

Every run finds its copy alone in a new temporary folder, which is removed afterward with whatever
the run left there. Files that a simulator keeps anywhere else are yours to clear.

`checkpoints`, `status`, `check` and `recheck` show a control character or a direction mark in a
checkpoint's name by its code, as in `\u{1}` or `\u{202e}`. Records and `SHELF_CHECKPOINT` have the
real name.

## A tester of your own

`claim` holds a claim for as long as your tester runs. The tester gets its input as the simulator
does, with the input's id in `SHELF_PARENT` and the checkpoint in `SHELF_CHECKPOINT`. This one makes
a single variation, and offers it:

    out/shelf pool claim --tester 'sh -c "{ cat; echo fr; } > mine &&
      out/shelf pool offer --run demo/fifo --parent $SHELF_PARENT mine"'

`claim` exits with its tester's code. Any process that the tester leaves running is killed and
reported, and then 0 becomes 1.

## Changing simulator

When the design changes, some inputs stop reaching the checkpoints that they hold. To carry the
shelf over, with its history and credit:

1. Stop the testers that run the old simulator.
2. Preview the changes with `recheck --dry-run`. This changes nothing, and never waits for the lock.
3. Run `recheck`. Testers on the new simulator may start before it ends, and don't wait for its
   runs, but that has [limits](#limits).
4. Look in pool/failures/, where `input-ID` is a copy of each input that failed.
5. Go on exploring with the new simulator. If the change has put the stale checkpoints out of reach
   for good, give `explore` and `claim` the option `--skip-stale`, or those will look the rarest and
   draw the testers' claims. Leave it off if you want testers to find new ways to reach them.

This deepens the demo's queue from 8 to 12:

    sed 's/== 8/== 12/g' demo/fifo > deeper; chmod +x deeper
    out/shelf pool recheck --run ./deeper --dry-run
    out/shelf pool recheck --run ./deeper
    out/shelf pool explore --run ./deeper --for 10s
    out/shelf pool check --run ./deeper

Going back to 8 leaves `level/9` to `level/12` stale, and nothing can reach them again:

    out/shelf pool recheck --run demo/fifo
    out/shelf pool explore --run demo/fifo --skip-stale --for 10s

`recheck` runs each input in the collection twice, including any that's admitted meanwhile. An input
reaches what both runs list, or nothing if one fails, and then the exit code is 1. After the
failures, there's a line for each checkpoint that changed:

| `NAME: …` | |
|-|-|
| `moved from OLD to NEW` | Another input is now the smallest that reaches it |
| `stale` | No input reaches it. It keeps its credit and its holder, and can still be claimed |
| `restored by ID` | It was stale, and this is the smallest input that reaches it |
| `found by ID` | It's new, and the smallest input that reaches it also gets the credit |

Inputs that are left holding nothing are replaced. If any checkpoint changed, the counts start
again, with one run for each input that reached it. From then on, an input of any size that reaches
a stale checkpoint is admitted and takes it over. `checkpoints` shows `stale` in place of its bytes,
and `check --run` passes over it.

A tester with `--skip-stale` chooses as usual among the checkpoints that aren't stale at each claim.
There's one exception: if all of those are claimed and a stale one is free, it takes that and
doesn't share. What it offers is admitted like any other input, even for a stale checkpoint. The
option isn't kept on the shelf, so testers with and without it can work side by side.

If the shelf has inputs and none reaches anything, the simulator is probably broken, so `recheck`
changes nothing and exits with 1.

## The lock, signals and terminals

`offer`, `explore`, `claim` and `recheck` take turns with the shelf's lock, and wait for a tester
that's suspended while it has it. But once `--for` is up, counting from the start of the command,
and a wait has lasted 10 s, `explore` gives up and exits with 1. What it had admitted stays, and
what it had yet to offer or count is lost.

At Ctrl-C, SIGTERM or SIGHUP, `explore` stops within 5 s, and says so if a busy lock kept it from
counting its latest runs. Under `claim`, the tester and its processes get SIGTERM, and have 5 s to
finish before they're killed. The claim lasts until they're gone.

At a terminal, a tester can prompt on /dev/tty and draw a screen, and Ctrl-Z and `fg` pause and
resume it. It has the terminal from the start if `claim` is a job by itself and prints there. In a
script or a pipeline, it gets the terminal when it first needs it, as to read it or change its
settings. While it has the terminal, Ctrl-C reaches it as SIGINT in place of SIGTERM, and it has the
same 5 s.

## Limits

### Simulators

- Two runs can't keep out a checkpoint that's listed by luck. If a list depends on luck, or on files
  that an earlier run left outside its copy's folder, a good input can be deleted for one that
  doesn't reach its checkpoints.
- A simulator must wait for its own helpers, such as `tee`. If one is still running when it exits,
  that's killed, and the run fails as `left-a-process-running`. A simulator can't read the terminal.
- One run may list at most 1,000,000 different names, of at most 100,000,000 bytes in all once
  they're trimmed. Repeats don't count. Beyond either limit, the run fails as
  `too-many-checkpoints`. The shelf itself has no such limit.
- Backslashes in a name are shown as they are, so a name that spells `\u{1}` looks like one that has
  that control character.

### Time and memory

- `--for` doesn't cut a run short, so `explore` can go on well past it if `--timeout` is long. It
  can also give up on a lock that's only busy, as with very many testers on a large shelf.
- Offering the most that one run may list takes about 1 GB of memory, and rechecking it about
  1.5 GB. A recheck also takes 4 bytes for each checkpoint that each input reaches, so 1,000 inputs
  that each reach 100,000 take about 500 MB.

### Rechecks

- A recheck with a wrong command adds whatever that prints to the checkpoints, for good. Do the dry
  run first.
- A tester that starts before a recheck ends can replace an input that the recheck would have kept,
  so that a checkpoint goes stale.
- If testers admit inputs faster than a recheck can run them, it goes on until it has caught up.
  Stopping them lets it finish.
- Once a recheck has changed a checkpoint, releases from before `recheck` refuse the shelf as
  damaged, so upgrade every tester first.

### The shelf's folder

- Removing or replacing shelf.lock while it's held can destroy an admitted input. Resume or kill the
  tester that has it instead.
- A copy made with hard links, as by `cp -al`, isn't separate: an admission to one shelf makes the
  other look damaged. Copying a shelf back over its original can lose a checkpoint while `check`
  says "ok".
- For several users, give the folder to their group with `chmod g+ws` before `init`, and have them
  all use `umask 002`. The modes that this gives the files are tested, but a real second user isn't,
  and nor is sharing over NFS.

### Your tester and the terminal

So that its processes always end with the claim, a tester has a process group of its own.

- While it has the terminal, the rest of its script or pipeline, such as a pager, can't use it. If
  `claim` gets SIGKILL just then, they don't get it back.
- If it needs the terminal in the background, a `claim` that leads its job stops until `fg`. Any
  other, as in a script, stops the tester and exits with 1. So does one whose script has another
  tester on the terminal. Run such testers in the foreground, one at a time.
- As in a shell script, a command under `timeout` is stopped if it uses the terminal, and `claim`
  can't tell. Write `timeout --foreground`.

## What's proved

These are about the shelf as its records describe it:

- No admission or recheck drops a checkpoint. No admission makes one stale, or hands it to a larger
  input unless it was stale.
- Each checkpoint is credited to the one input that added it, and the credit never moves.
- An input whose parent, if it has one, is on record is admitted exactly when it adds a checkpoint,
  reaches a stale one or reaches one with fewer bytes. It then takes over just those checkpoints,
  and they aren't stale.
- Given what each input reached, a recheck gives every checkpoint that an input in the collection
  reached to the smallest such input, or the earliest on a tie. Just the others are stale, and they
  keep their holders. It admits nothing, and brings back no input that was replaced. It blames the
  simulator exactly when the shelf has checkpoints and the collection reached nothing.
- The inputs to keep are exactly those that hold a checkpoint.
- No admission makes an input that would have gained nothing useful again, so between rechecks a
  tester's old view of the shelf can't make it turn a good one down.
- Earlier history never changes, and a parent is always older than its child. The inputs that
  `history ID` works out are ID's chain of parents, all the way to a starting input.
- Given the list of current claims, a tester shares a checkpoint only if all are claimed, stale ones
  included. That holds with `--skip-stale` too.
- It shares an input only if every input holds a claimed checkpoint. Of the checkpoints that these
  two rules allow, it gets one with the least attention, which NOTES.md defines.
- With `--skip-stale`, it chooses in the same way among the checkpoints that aren't stale, so it may
  share an input while a stale checkpoint's is free. It gets a stale checkpoint only if that one is
  free and all that aren't stale are claimed, or if all are stale. The option changes only a choice
  that would have been stale.

And these are about the steps of one process, whatever the disk and the simulator answer:

- The parent that `explore` names is the input that it has just varied: the one that it claimed, or
  one that was admitted during that turn. It names none only if it varied the empty input.
- An input is offered with its own bytes and parent, after two good runs, and with just the
  checkpoints that both listed. It's held back only if a run failed, or those gain nothing.
- `explore` only asks to replace an example that it has just run, and seen not to fail in that way.
  That no other is replaced, and that the new one is the input that failed, are only tested.
- An offer takes the lock, saves the input, and saves a record that has the input's true size, hash
  and parent and lists exactly the checkpoints that it gained. It admits nothing if there are none.
  Only after it has then saved the checksums does it remove inputs, and never one that holds
  a checkpoint in the records that it has read.
- A recheck takes an input to reach just what two runs of its bytes both listed, or nothing if one
  failed. It works out its changes after taking the lock, and only if it has a result for every
  input that's in the collection then. It saves them as one record, and removes inputs only after
  that and the checksums. A dry run takes no lock, and writes only the simulator's copies.
- However a wait for the lock ends, an offer, a claim or a recheck only goes on if it got the lock.
- A tester takes the lock, looks for other claims, and chooses by those that it found. It gets the
  input that holds the chosen checkpoint, with bytes that have the hash on record. It removes only
  the claims that it found to have ended, and doesn't take the file of one that it found to be held.
- While a simulator's output is read, no more than 131,000 bytes of a line are kept, and no name is
  longer than that. No more than 1,000,000 names, or 100,000,000 bytes of them, are kept from one
  run, and the counts that a tester carries from run to run never have more than twice that. That
  a run fails just when it goes beyond a limit is only tested.

These proofs stop at the calls that lock, read, save and remove files, and that run the simulator.
They say that the lock was taken, and not that it's still held, or what reaches the disk. And an
input "reaches" whatever its runs listed.

## What's checked at run time

Each record that's read is checked against the rules and against its checksum in records.sha256,
and each input that's read against its record's hash and size. A failure is reported as damage.
That's meant for accidents, and won't stop someone who edits the checksums too.

## What's only tested

These are tested, and not proved:

- That the lock and those steps keep the rules when testers run at once, are killed or lose power.
  That's tested by simulated faults, and by real testers that are killed at random.
- That a recheck and its new counts take effect all together or not at all, if it's killed, loses
  power or races with testers or another recheck, and that testers don't wait for its runs.
- That `--skip-stale` gets from the command line to each claim, adds nothing to the counts of the
  checkpoints that it passes over, and follows a recheck from the next turn.
- That an input which fails in a recheck is copied, that running testers follow the result, and that
  its record is one that older releases can't read.
- That Ctrl-C or SIGTERM leaves just the collection in inputs/, and that the next writer clears away
  what a kill has left there, without taking a good input for a half-saved one.
- That a claim lasts for the whole of a turn or of your tester's run, and ends with its process.
- That your tester's processes have 5 s to finish and never outlive its claim, even if `claim` is
  killed, and that its exit code is passed on.
- Prompts, screens, Ctrl-C and Ctrl-Z, which are tried with a real shell on a terminal.
- That `status` and the other readers answer while a tester is suspended, and that writers go on
  once it's resumed or killed. A tester that's suspended while it has the lock does make them wait.
- That `explore --for` gives up on the lock at the right time, and leaves the shelf whole, and that
  at a signal `explore` ends in time, and counts each run once or says that it couldn't.
- That every run finds its copy alone in its folder, whatever earlier runs left there.
- That the example which `explore` names was seen to fail in that way, that it's replaced whole, and
  that explorers which meet it at once keep the first new one.
- That a run isn't blamed on its input because the tester was suspended.
- That a lost or edited record is noticed, and that every replaced input is removed.
- That `check` says "ok" only if the other commands work. That's tried with each file and folder of
  a shelf spoiled in turn.
- Reading the simulator's output, writing and reading records, finding the current claims, counting
  runs and claims, breaking ties in attention, the order of a recheck's new checkpoints, making
  variations and printing reports.

Every command is tested on a shelf of 100,000 checkpoints and over 1,000 inputs, and `offer`,
`check` and `recheck` on the most that one run may list.
