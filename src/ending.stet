// How a tester of the user's own ends.
import io
import system

// After a signal, the tester's processes have this long before they're killed.
pub const time_to_finish = 5s

pub const left_running = "the tester left a process running, which was killed"

// Returns the exit code that a shell gives for a process that a signal killed.
pub fn code_of_signal(number: Int) -> u8 { u8(128 + number) }

// Says what went wrong, and returns the tester's exit code, unless that's 0.
pub fn complain(code: u8, complaint: Str) -> u8 {
  io.report(max(code, 1), "shelf: {system.unquoted_line(complaint)}")
}
