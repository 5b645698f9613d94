// The shelf's list of its records and their SHA-256 hashes, in the form that `sha256sum --check`
// reads.
import codec
import io
import sha256
import ./layout { checksums_file }

const hash_digits = 64

pub fn fingerprint(bytes: [u8]) -> Text { codec.hex(sha256.sha256(bytes)) }

// Has a line for each record that this process has read. The file may have more, or fewer.
pub type Checksums { lines: List<u8> = [] }

pub fn Checksums.new() -> Checksums { Checksums {} }

pub fn Checksums.add(edit self, file: Str, hash: Str) { @lines.extend(line(file, hash)) }

// Returns the fingerprints that the file has after these lines, or all of them if it differs.
pub fn Checksums.read_further(self, folder: io.Folder) -> Map<Text, Text> {
  saved = read_saved(folder) else []
  parse(saved.strip_prefix(@lines) else saved)
}

// Adds the lines that aren't on disk yet. The caller holds the shelf's lock, and has caught up with
// records that are durable.
pub fn Checksums.save(self, folder: io.Folder) {
  if read_saved(folder) is some(saved) and @lines.starts_with(saved) {
    if saved.size == @lines.size { return }
    file = folder.open_to_write(checksums_file, create: false)
    file.write_at(saved.size, @lines[saved.size..])
    file.sync()
  } else {
    // The shelf is new, or a power cut has garbled the last addition.
    folder.save(checksums_file, @lines)
  }
}

fn read_saved(folder: io.Folder) -> List<u8>? {
  folder.read(checksums_file) catch io.Error { reason: :missing, .. } { none }
}

fn line(file: Str, fingerprint: Str) -> Text { "{fingerprint}  {file}\n" }

// Returns each file's fingerprint. It skips a line that's unfinished or garbled, as one can be
// while it's written or after a power cut.
fn parse(listed: [u8]) -> Map<Text, Text> {
  var fingerprints = Map<Text, Text>()
  (whole_lines, some(_)) = listed.cut_last('\n') else return fingerprints
  for bytes in whole_lines.split('\n') {
    text = bytes.utf8() else continue
    (hash, some(file)) = text.cut_text("  ") else continue
    if hash.size == hash_digits and hash.bytes.all(byte => byte is '0'..='9' | 'a'..='f') {
      fingerprints[file] = hash
    }
  }

  fingerprints
}
