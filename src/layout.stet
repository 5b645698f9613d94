// The names of the files in a shelf's folder.
//
//     shelf.lock           marks the folder as a shelf, and is locked by whoever changes it
//     records/000007.json  the 7th admission or recheck. A record is never changed or removed
//     records.sha256       a checksum for each record, so that a lost or edited one is noticed
//     inputs/000007        the bytes of input 7, until it has been replaced
//     failures/exit-3      a variation that made the simulator fail in that way
//     failures/input-7     a copy of input 7, which failed in a recheck
//     claims/, tallies     see claims.stet and tallies.stet
import ./shelf { InputId }

pub const lock_file = "shelf.lock"
pub const checksums_file = "records.sha256"
pub const subfolders: List<Text> = ["records", "inputs", "claims", "failures"]

pub fn record_file(number: Int) -> Text { "records/{number.zero_pad(6)}.json" }

pub fn input_file(id: InputId) -> Text { "inputs/{id.zero_pad(6)}" }

pub fn example_file(kind: Str) -> Text { "failures/{kind}" }

pub fn failed_input_file(id: InputId) -> Text { "failures/input-{id}" }

// Returns the number of a file in records/, or none if it's somebody else's file.
pub fn parse_record_name(name: Str) -> Int? { parse_input_name(try name.strip_suffix(".json")) }

// Returns the id of a file in inputs/, or none if it's half saved or somebody else's.
pub fn parse_input_name(name: Str) -> InputId? {
  id = try InputId.of(try name.parse_digits(10))
  if name == id.zero_pad(6) { id } else { none }
}
