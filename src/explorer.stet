// The built-in random tester. In each turn it claims an input, and tries variations of it.
import io
import random { Rng }
import tasks
import ./shelf { InputId }
import ./simulator { print_errors }
import ./tester { Tester, Verdict }
import ./variation

// Of the time that's left after a signal, this much is kept for printing the totals and exiting.
const time_to_end = 500ms

// With neither limit, it goes on until it's canceled.
pub data Plan {
  max_runs: Int?,
  deadline: MonotonicTime?,
  runs_per_turn: Int,
  seed: Int,
  skips_stale: Bool,
}

// `runs` counts the variations that were tried, and not the second run of a promising one.
pub type Explorer {
  pub readonly tester: Tester,
  pub readonly runs: Size = 0,
  pub readonly admitted: Size = 0,
  pub readonly failed: Size = 0,
  plan: Plan,
  rng: Rng,
  failures_shown: Set<Text> = Set(),
}

pub fn Explorer.new(take tester: Tester, plan: Plan) -> Explorer {
  Explorer { tester, plan, rng: random.new(plan.seed) }
}

pub fn Explorer.run(edit self) {
  while not @is_done() {
    {
      @take_turn()
      @tester.report_runs()
    } catch e {
      // Being canceled is the usual way to stop, and makes the call that it interrupts fail.
      if not tasks.is_canceled() { fail e }
    }
  }

  if tasks.is_canceled() { as_cleanup(() => @report_last_runs()) }
}

// Gives up on the lock while there's still time to end properly.
fn Explorer.report_last_runs(edit self) {
  wait = max(tasks.deadline_left() - time_to_end, 0s)
  tasks.limit_waits(wait, () => @tester.report_runs()) catch io.Error {
    reason: :busy | :canceled,
    ..,
  } {
    Log.line("shelf: the latest runs weren't counted, since the shelf's lock was busy")
  }
}

fn Explorer.is_done(self) -> Bool {
  tasks.is_canceled()
    or (@plan.max_runs is some(runs) and @runs >= runs)
    or (@plan.deadline is some(time) and Clock.monotonic() >= time)
}

fn Explorer.take_turn(edit self) {
  // Whatever is tried has just been made by varying the input that's named as its parent.
  claim before Tester.try_input(_, tried, named) {
    last variation.vary(_, original) returned made and made == tried and is_input(named, original)
  }

  held = @tester.claim_input(@plan.skips_stale) else return @start_from_nothing()
  var parent = held.input, bytes = copy held.bytes
  for _ in 0..@plan.runs_per_turn {
    invariant is_input(parent, bytes)

    if @is_done() { return }
    varied = variation.vary(edit @rng, bytes)
    id = @try_variation(varied, parent) else continue

    // The claim is on the checkpoint, so the turn goes on from a smaller input that reaches it.
    if @tester.store.shelf.checkpoints[held.checkpoint].holder == id {
      (parent, bytes) = (id, varied)
    }
  }
}

// These bytes were claimed under this id, or admitted under it. With no id, there are no bytes.
spec fn is_input(id: InputId?, bytes: [u8]) -> Bool {
  (id is none and bytes.is_empty())
    or any Tester.claim_input(_, _) returned some(held) { id == held.input and bytes == held.bytes }
    or any Tester.try_input(_, tried, _) returned :admitted(given) {
      id == given and bytes == tried
    }
}

fn Explorer.start_from_nothing(edit self) {
  for _ in 0..@plan.runs_per_turn {
    if @is_done() { return }
    if @try_variation(variation.vary(edit @rng, []), none) is not none { return }
  }
}

// Returns the variation's id if it was admitted.
fn Explorer.try_variation(edit self, bytes: [u8], parent: InputId?) -> InputId? {
  verdict = @tester.try_input(bytes, parent)
  @runs += 1
  origin = if parent is some(id) { "from {id}" } else { "from nothing" }
  match verdict {
    :admitted(id) => {
      @admitted += 1
      show("{origin}: {verdict.describe()} ({bytes.size.with_noun("byte", "bytes")})")
      return id
    }
    :failed(failure, errors) => {
      @failed += 1
      if @failures_shown.add(failure.label()) {
        example = @tester.keep_example(failure, bytes)
        show("{origin}: {verdict.describe()}. {example}")
        print_errors(errors)
      }
    }
    :nothing_gained | :not_repeated => {}
  }

  none
}

// A buffered line could be flushed while we hold the shelf's lock, and then a slow reader, such as
// a pager, would hold up every tester.
fn show(line: Str) { io.write_stdout("{line}\n") }
