// The shelf's lock, with which writers take turns.
part of store

// A wait for the lock that's shorter than this is never mentioned, or given up.
const patience = 10s

// Keeps other writers out until the result is dropped, and brings `shelf` up to date.
pub fn Store.lock(edit self) -> io.File {
  // However the wait ends, nothing goes on without the lock.
  claim if succeeds { last io.File.lock returned _ }
  claim before Checksums.save(_, _) { last io.File.lock returned _ }

  lock = @folder.open_to_write(lock_file, create: false)
  lock.lock(wait: patience) catch e {
    // It's also busy if the time to clean up after a signal has run out.
    if e.reason is not :busy or tasks.is_canceled() { fail e }
    Log.line("shelf: waiting for the shelf's lock, which a suspended tester may have")

    // Even a distant deadline isn't `forever`, for which the library prints a notice of its own.
    time_left = max(@deadline - Clock.monotonic(), 0s)
    lock.lock(wait: time_left) catch io.Error { reason: :busy, .. } { fail Problem.gave_up }
  }

  @catch_up()

  // A writer may have been killed before its record was durable, and we're about to rely on it.
  @folder.sync("records")
  @checksums.save(@folder)
  lock
}
