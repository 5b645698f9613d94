// Reads what the commands print about the shelf.
import tasks
import server/scenarios { run_command }

// Returns the names of the files that the history says make up the collection.
pub fn files_on_record() -> List<Text> {
  rows = run_command("s history").stdout.lines()
  rows[1..].filter_map(row => {
    columns = row.words().list()
    if columns[4] == "replaced" { none } else { columns[0].pad_start(6, '0') }
  })
}

// Returns the columns input, parent and bytes of the history.
pub fn family_tree() -> List<Text> {
  rows = run_command("s history").stdout.lines()
  rows[1..].map(row => row.words().list()[..3].join(" "))
}

// Returns the columns runs, claims and checkpoint.
pub fn counts() -> List<Text> {
  rows = run_command("s checkpoints").stdout.lines()
  rows[1..].map(row => {
    columns = row.words().list()
    "{columns[0]} {columns[1]} {columns[5]}"
  })
}

// Returns the columns first, holder, bytes and checkpoint, in the order of the names.
pub fn holders() -> List<Text> {
  rows = run_command("s checkpoints").stdout.lines()
  rows[1..].map(row => row.words().list()[2..].join(" ")).sorted_by(row => row.last_bytes(1))
}

pub fn explored(after_waiting: Duration = 1m) -> List<Text> {
  _ = tasks.sleep(after_waiting)
  explored_now()
}

pub fn explored_now() -> List<Text> {
  rows = run_command("s status").stdout.lines()
  rows[min(4, rows.size)..].map(row => row.words().list().join(" ")).sorted()
}

pub fn first_number(line: Str?) -> Int? { (try (try line).words().first()).to_int() }
