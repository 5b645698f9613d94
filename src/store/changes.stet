// The two ways to change a shelf, an admission and a recheck, in steps that are safe at a crash.
//
// Saving a record is the one step that admits an input. The input's file is saved before that. The
// record's checksum is added after, and only then are the files that it replaces removed. So a
// crash can only leave too many inputs, or too few checksums. A recheck takes effect the same way.
part of store

pub data Offer { bytes: [u8], reached: [Text], parent: InputId?, tester: Str }

// Admits the input if it gains anything over the shelf as it is now, and otherwise returns none.
pub fn Store.offer(edit self, offer: Offer) -> InputId? {
  // The steps come in the order that's safe at a crash, and none is taken if the one before failed.
  claim before Store.save_input(_, _, _) { Store.lock returned _ }
  claim before Store.save_admission(_, id, _) { Store.save_input(_, id, _) returned _ }
  claim before Store.remove_input(_, _) {
    Store.save_admission returned _
      and after Store.save_admission(_, _, _) returned _ { Checksums.save returned _ }
  }

  // What's saved is what was offered.
  claim before Store.save_input(_, _, bytes) { bytes == offer.bytes }
  claim before Store.save_admission(_, _, record) {
    record.input.size == offer.bytes.size
      and record.input.sha256 == fingerprint(offer.bytes)
      and record.input.parent == offer.parent
      and every name in record.gained { offer.reached.has(name) }
  }

  // No gain is left out of the record, and an offer is only turned down if it has none.
  claim before Store.save_admission(store, _, record) {
    every name in offer.reached {
      if is_gain(store.shelf, name, offer.bytes.size) { record.gained.has(name) }
    }
  }

  claim if succeeds {
    if result is some(id) {
      Store.save_admission(id: id) returned _
    } else {
      Store.save_input never called
        and every name in offer.reached { not is_gain(@shelf, name, offer.bytes.size) }
    }
  }

  _lock = @lock()
  if offer.parent is some(parent) and not @shelf.has_input(parent) { fail Refusal.unknown_parent }
  size = offer.bytes.size
  gained = @shelf.gains(size, offer.reached)
  if gained.is_empty() { return none }

  id = @shelf.next_id()
  input = Input {
    size,
    parent: offer.parent,
    tester: offer.tester,
    sha256: fingerprint(offer.bytes),
  }

  record = AdmissionRecord { input, gained }

  // Ctrl-C is the usual way to stop, and no other writer may come to finish these steps.
  as_cleanup(() => {
    @save_input(id, offer.bytes)
    @save_admission(id, record)
    @finish_change()
  })

  id
}

fn Store.save_input(self, id: InputId, bytes: [u8]) { @folder.save(input_file(id), bytes) }

fn Store.save_admission(self, id: InputId, record: AdmissionRecord) {
  // A record that broke the rules would make the shelf unreadable for everyone.
  proved require id == @shelf.inputs.size + 1 and (record.input.parent else 0) < id
  proved require not record.gained.is_empty()
  proved require every name in record.gained { is_gain(@shelf, name, record.input.size) }

  @folder.save_new(@next_record_file(), record.encode())
}

// Makes a recheck's changes. The caller has held the lock since it worked them out.
pub fn Store.apply(edit self, changes: Map<Text, Change>) {
  // The record will be readable, and gives no checkpoint to an input whose file has been removed.
  proved require every name, change in changes {
    @shelf.allows(name, change) and if change is :held_by(id) { is_kept(@shelf, id) }
  }

  claim before Store.save_recheck(_, saved) { identical(saved, changes) }
  claim if succeeds { Store.save_recheck.calls.size == 1 }
  claim before Store.remove_input(_, _) {
    Store.save_recheck returned _
      and after Store.save_recheck(_, _) returned _ { Checksums.save returned _ }
  }

  as_cleanup(() => {
    @save_recheck(changes)
    @finish_change()
  })
}

fn Store.save_recheck(self, changes: Map<Text, Change>) {
  record = RecheckRecord { recheck: changes }
  @folder.save_new(@next_record_file(), record.encode())
}

// Follows the saving of a record. The inputs that it replaces go last, once its checksum is saved.
fn Store.finish_change(edit self) {
  @catch_up()
  @checksums.save(@folder)
  @remove_unkept()
}

// Removes the inputs that have been replaced, and one that was never admitted or is half saved. The
// caller holds the lock. If the files and the records disagree in any other way, none is removed.
fn Store.remove_unkept(self) {
  names = @names_in("inputs")
  present = Set.of(names.filter_map(parse_input_name))
  kept = @shelf.kept()
  for id in kept {
    if not present.has(id) { fail Problem.damaged(input_file(id), "is missing") }
  }

  if present.any(id => id > @shelf.next_id()) {
    fail Problem.damaged(@next_record_file(), "is missing")
  }

  for id in present {
    if not kept.has(id) { @remove_input(id) }
  }

  for name in names { @remove_if_unfinished(name) }

  // This also covers the removals of a process that was stopped before it got here.
  @folder.sync("inputs")
}

fn Store.remove_input(self, id: InputId) {
  // No checkpoint depends on the file.
  proved require every _, checkpoint in @shelf.checkpoints { checkpoint.holder != id }

  @folder.remove(input_file(id), durable: false)
}

fn Store.remove_if_unfinished(self, name: Str) {
  if file_trees.is_unfinished(name) { @folder.remove("inputs/{name}", durable: false) }
}
