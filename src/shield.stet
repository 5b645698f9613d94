// Keeps a task's cancel from some work, and lets it through to just one part of that work.
import tasks { Notify, Watch }

// Runs `f` to its end, even if this task is canceled. `f` can give its argument to `let_through`.
pub fn hold_back_cancel<T: Owned, E>(f: fn(Watch) -> T fails E) -> T {
  canceled = Notify.new()

  // A watch remembers a wake, so a cancel isn't lost if it comes before `let_through` is called.
  canceled.watch(cancel => {
    tasks.cancel_when(
      () => tasks.uncanceled(forever, () => f(cancel)),
      () => wake_at_cancel(canceled),
    )
  })
}

// This runs beside the shielded work, so the task's cancel still ends its sleep.
fn wake_at_cancel(canceled: Notify) {
  _ = tasks.sleep(forever)
  canceled.wake_all()
}

// Runs `f`, and cancels it once there's a cancel that has been held back.
pub fn let_through<T: Owned, E>(cancel: Watch, f: fn() -> T fails E) -> T {
  tasks.cancel_when(f, () => { _ = cancel.wait() })
}
