// Reads what the commands print about the shelf.
import tasks
import server/scenarios { run_command }

// Runs `history` or `checkpoints`, and returns each row's cells by the headings of their columns.
fn rows_of(report: Str) -> List<Map<Text, Text>> {
  lines = run_command("s {report}").stdout.lines()
  headings = lines[0].words().list()
  lines[1..].map(line => {
    cells = line.words().list()
    expect cells.size == headings.size

    var row = Map<Text, Text>()
    for index, heading in headings { row[heading] = cells[index] }
    row
  })
}

// Returns these columns of each row of a report, with a space between them.
pub fn columns(report: Str, headings: [Str]) -> List<Text> {
  rows_of(report).map(row => headings.map(heading => copy row[heading]).join(" "))
}

// Returns the names of the files that the history says make up the collection.
pub fn files_on_record() -> List<Text> {
  kept = rows_of("history").filter(row => row["holds"] != "replaced")
  kept.map(row => row["input"].pad_start(6, '0'))
}

pub fn family_tree() -> List<Text> { columns("history", ["input", "parent", "bytes"]) }

pub fn counts() -> List<Text> { columns("checkpoints", ["runs", "claims", "checkpoint"]) }

// The rows are in the order of the checkpoints' names, which have one letter each.
pub fn holders() -> List<Text> {
  rows = columns("checkpoints", ["first", "holder", "bytes", "checkpoint"])
  rows.sorted_by(row => row.last_bytes(1))
}

pub fn explored(after_waiting: Duration = 1m) -> List<Text> {
  _ = tasks.sleep(after_waiting)
  explored_now()
}

// Returns the tester, input and checkpoint of each claim that `status` shows.
pub fn explored_now() -> List<Text> {
  lines = run_command("s status").stdout.lines()
  headings = lines.find_where(line => line.starts_with("tester")) else return []
  lines[headings + 1..].map(row => row.words().list().join(" ")).sorted()
}

pub fn first_number(line: Str?) -> Int? { (try (try line).words().first()).to_int() }
