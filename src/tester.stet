// One tester: it runs inputs through the simulator, and offers the useful ones to the shelf.
import ./claims { Held }
import ./failures
import ./shelf { InputId, is_gain }
import ./simulator {
  Failure, Simulator, has_failed_run, is_always_listed, max_name_bytes, max_names, total_size,
}
import ./store { Offer, Store }
import ./tallies

// `unreported` counts the runs that have reached each checkpoint since the last `report_runs`. They
// were all made after the same number of `rechecks`.
pub type Tester {
  name: Text,
  pub readonly store: Store,
  simulator: Simulator,
  unreported: Map<Text, Size> = Map(),
  unreported_bytes: Size = 0,
  rechecks: Size,
}
  // However many runs it makes, it keeps no more of their names than two runs may list.
  claim @unreported.size <= 2_000_000 and total_size(@unreported.keys()) <= 200_000_000
  claim @unreported_bytes == total_size(@unreported.keys())

pub type Verdict = admitted(InputId) | nothing_gained | not_repeated | failed(Failure, errors: Text)

pub fn Verdict.describe(self) -> Text {
  match self {
    :admitted(id) => "admitted as {id}"
    :nothing_gained => "nothing gained"
    :not_repeated => "nothing gained, since a second run didn't reach the same checkpoints"
    :failed(failure, _) => failure.describe()
  }
}

pub fn Tester.new(name: Str, take store: Store, take simulator: Simulator) -> Tester {
  Tester { name, rechecks: store.shelf.rechecks, store, simulator }
}

// Returns none if the shelf is empty.
pub fn Tester.claim_input(edit self, skips_stale: Bool) -> Held? {
  claims.acquire(edit @store, @name, skips_stale)
}

pub fn Tester.try_input(edit self, bytes: [u8], parent: InputId?) -> Verdict {
  // The shelf is offered these bytes and this parent, and an id in the verdict is the shelf's.
  claim before Store.offer(_, offer) { offer.bytes == bytes and offer.parent == parent }
  claim if succeeds and result is :admitted(id) { Store.offer returned some(id) }

  // It's offered with just the checkpoints that two runs of it both listed.
  claim before Simulator.run(_, input) { input == bytes }
  claim before Store.offer(_, offer) {
    Simulator.run.calls.size == 2
      and not has_failed_run()
      and every name: Text { offer.reached.has(name) == is_always_listed(name) }
  }

  // It's only held back if a run failed, or if those gain nothing.
  claim if succeeds and Store.offer never called and not has_failed_run() {
    every name: Text {
      if is_always_listed(name) { not is_gain(@store.shelf, name, bytes.size) }
    }
  }

  // A simulator may print new names in every run. Reporting drops those that aren't on the shelf.
  if @unreported.size > max_names or @unreported_bytes > max_name_bytes { @report_runs() }

  reached = match @simulator.run(bytes) {
    :reached(names) => names
    :failed(failure, errors) => return :failed(failure, errors)
  }

  @store.refresh()
  @drop_outdated_runs()
  @count_run(reached)

  // Until the next recheck the shelf only improves, so turning an input down needs no lock.
  if @store.shelf.gains(bytes.size, reached).is_empty() { return :nothing_gained }

  // An input that reached a checkpoint by luck mustn't replace one that reaches it every time.
  repeated = match @simulator.run_again(bytes, reached) {
    :reached(names) => names
    :failed(failure, errors) => return :failed(failure, errors)
  }

  if @store.shelf.gains(bytes.size, repeated).is_empty() { return :not_repeated }
  id = @store.offer(Offer { bytes, reached: repeated, parent, tester: @name })
  :admitted(id else return :nothing_gained)
}

// Returns a sentence that says where the example is, or why there's none.
pub fn Tester.keep_example(edit self, failure: Failure, bytes: [u8]) -> Text {
  failures.keep_example(edit @store, @simulator, failure, bytes)
}

fn Tester.count_run(edit self, reached: [Text]) {
  proved require @unreported.size + reached.size <= 2_000_000
  proved require @unreported_bytes + total_size(reached) <= 200_000_000

  for done, name in reached {
    invariant @unreported.size <= old @unreported.size + done
    invariant @unreported_bytes <= old @unreported_bytes + total_size(reached[..done])

    if edit @unreported.get(name) is some(count) {
      count += 1
    } else {
      @unreported[name] = 1
      @unreported_bytes += name.size
    }
  }
}

// Adds this tester's latest runs to the counts that all the testers share.
pub fn Tester.report_runs(edit self) {
  if @unreported.is_empty() { return }
  _lock = @store.lock()
  @drop_outdated_runs()
  var shared_counts = tallies.load(@store)
  shared_counts.add_runs(@store.shelf, @unreported)

  // A save that's interrupted may have taken effect, and these would then be added again.
  as_cleanup(() => tallies.save(@store, shared_counts))
  @forget_runs()
}

// A recheck starts the counts again, so the runs from before it are never added to them.
fn Tester.drop_outdated_runs(edit self) {
  if @rechecks == @store.shelf.rechecks { return }
  @rechecks = @store.shelf.rechecks
  @forget_runs()
}

fn Tester.forget_runs(edit self) {
  @unreported.clear()
  @unreported_bytes = 0
}
