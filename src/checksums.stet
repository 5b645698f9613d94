// A list of files and their SHA-256 hashes, in the form that `sha256sum --check` reads.
import codec
import sha256

const hash_digits = 64

pub fn fingerprint(bytes: [u8]) -> Text { codec.hex(sha256.sha256(bytes)) }

pub fn line(file: Str, fingerprint: Str) -> Text { "{fingerprint}  {file}\n" }

// Returns each file's fingerprint. It skips a line that's unfinished or garbled, as one can be
// while it's written or after a power cut.
pub fn parse(listed: [u8]) -> Map<Text, Text> {
  var fingerprints = Map<Text, Text>()
  (whole_lines, some(_)) = listed.cut_last('\n') else return fingerprints
  for bytes in whole_lines.split('\n') {
    text = bytes.utf8() else continue
    (hash, some(file)) = text.cut_text("  ") else continue
    if hash.size == hash_digits and hash.bytes.all(byte => byte is '0'..='9' | 'a'..='f') {
      fingerprints[file] = hash
    }
  }

  fingerprints
}
