// Who is exploring what. A claim is a numbered file in the shelf's claims/ that its tester keeps
// locked. The kernel drops the lock however the tester ends, so no claim needs a timeout.
import exec
import io
import json { Json }
import net
import ./checksums { fingerprint }
import ./choice
import ./shelf { InputId }
import ./store { Problem, Store }
import ./tallies { Tally }

// A claim is written and locked under this name, so that a reader never meets half of one.
const draft = "claims/draft"

pub data Claim { tester: Text, checkpoint: Text, input: InputId }
Claim is Json

// The claim lasts until this is dropped. `bytes` stay good even if the input is replaced.
pub type Held {
  pub readonly checkpoint: Text,
  pub readonly input: InputId,
  pub readonly bytes: List<u8>,
  locked_file: io.File,
}

// Returns a descriptor that also keeps the claim, in whichever processes have it.
pub fn Held.share(self) -> net.Conn {
  match Exec.from_file(@locked_file.handle, @locked_file.size()) {
    :ok(descriptor) => descriptor
    :failed(reason) => fail @locked_file.error(reason)
  }
}

// The files in claims/, by whether a tester still holds them.
data Survey { live: Map<Text, Claim> = Map(), ended: List<Text> = [] }

// Claims an input to vary. Returns none if the shelf is empty.
pub fn acquire(edit store: Store, tester: Str, skips_stale: Bool) -> Held? {
  // The choice is told of just the claims that were found, after the lock was taken.
  claim before survey(_) { Store.lock returned _ }
  claim before choice.choose(_, _, names, _) {
    last survey returned found and names == found.live.values().map(other => other.checkpoint)
  }

  // It skips stale checkpoints just if this tester does.
  claim before choice.choose(_, _, _, skips) { skips == skips_stale }

  // The tester gets the chosen checkpoint, and the bytes that were admitted as its holder.
  claim if succeeds and result is none { store.shelf.checkpoints.is_empty() }
  claim if succeeds and result is some(held) { choice.choose returned some(held.checkpoint) }
  claim if succeeds and result is some(held) {
    store.shelf.checkpoints.get(held.checkpoint)?.holder == held.input
      and fingerprint(held.bytes) == store.shelf.input(held.input).sha256
  }

  // Another tester's claim is never removed, or replaced by this one.
  claim before io.Folder.remove(_, file, _) {
    file == draft or (last survey returned found and found.ended.has(file))
  }

  claim before io.Folder.rename(_, _, file, _, _) {
    last survey returned found and not found.live.has(file)
  }

  _lock = store.lock()
  Survey { live, ended } = survey(store)
  for file in ended { store.folder.remove(file, durable: false) }

  var counts = tallies.load(store)
  claimed = live.values().map(other => other.checkpoint)
  name = try choice.choose(store.shelf, counts, claimed, skips_stale)
  checkpoint = store.shelf.checkpoints[name]
  input = checkpoint.holder
  bytes = store.read_input(input) else panic("nobody replaces an input while we hold the lock")
  counts.add(checkpoint, Tally { claims: 1 })
  tallies.save(store, counts)

  var number = 1
  while live.has("claims/{number}") { number += 1 }
  store.folder.remove(draft, durable: false)
  locked_file = store.folder.create_new(draft, replacing: none)
  locked_file.add(json.encode(Claim { tester, checkpoint: name, input }))
  locked_file.lock()
  store.folder.rename(draft, "claims/{number}", durable: false)
  Held { checkpoint: name, input, bytes, locked_file }
}

// Doesn't take the store's lock, which a suspended tester may have.
pub fn current(store: Store) -> List<Claim> {
  // One look could find both a claim and the one that followed it. Those that two looks find were
  // all held at the moment between them.
  first = survey(store).live
  second = survey(store).live
  second.filter_map((file, held) => if first.get(file) == held { copy held } else { none })
}

// Unless the caller holds the store's lock, this may miss a claim that's made meanwhile.
fn survey(store: Store) -> Survey {
  claim if succeeds {
    every file, _ in result.live { file.starts_with("claims/") }
  }

  var found = Survey {}
  for name in store.names_in("claims") {
    if name.parse_digits(10) is none { continue }
    file = "claims/{name}"
    opened = store.folder.open(file) catch io.Error { reason: :missing, .. } { continue }
    if is_locked(opened) {
      found.live[file] = json.decode<Claim>(opened.read_all()) catch json.Error(_) {
        fail Problem.damaged(file, "can't be read as a claim")
      }
    } else {
      found.ended.push(file)
    }
  }

  found
}

// The trial lock is shared, so that two readers don't take each other for a tester.
fn is_locked(file: io.File) -> Bool {
  file.lock(wait: 0s, shared: true) catch io.Error { reason: :busy, .. } { return true }
  false
}
