// Makes random variations of an input, with no knowledge of its format.
import random { Rng }

// The edits that shorten an input are what let a bulky one be replaced. Those that work on lines
// keep a list of commands or a program well formed.
type Edit =
  | flip_bit
  | nudge_byte
  | set_byte
  | insert_byte
  | copy_span
  | remove_span
  | remove_much
  | copy_line
  | remove_line

const max_edits = 4
const max_copied_bytes = 32
const edge_bytes: [u8] = [0, 1, 0x7f, 0x80, 0xff, '\n', ' ', '0', '9']

// Returns an input that differs from `original` by a few edits.
pub fn vary(edit rng: Rng, original: [u8]) -> List<u8> {
  claim result != original

  var bytes = copy original
  for _ in 0..favor_small(edit rng, max_edits) { apply_any(edit rng, edit bytes) }
  while bytes == original { apply_any(edit rng, edit bytes) }
  bytes
}

fn apply_any(edit rng: Rng, edit bytes: List<u8>) {
  chosen = Edit.all[rng.below(Edit.all.size)]
  apply(chosen, edit rng, edit bytes)
}

fn apply(change: Edit, edit rng: Rng, edit bytes: List<u8>) {
  if bytes.is_empty() { return bytes.push(any_byte(edit rng, [])) }
  at = rng.below(bytes.size)
  match change {
    :flip_bit => bytes[at] ^= u8(1 << rng.below(8))
    :nudge_byte => bytes[at] = u8.wrap(Int(bytes[at]) + rng.between(-8, 8))
    :set_byte => bytes[at] = any_byte(edit rng, bytes)
    :insert_byte => bytes.insert(rng.between(0, bytes.size), any_byte(edit rng, bytes))
    :copy_span => {
      size = favor_small(edit rng, min(bytes.size - at, max_copied_bytes))
      insert_copy(edit bytes, at, at + size, rng.between(0, bytes.size))
    }
    :remove_span => bytes.remove_range(at, at + favor_small(edit rng, bytes.size - at))
    :remove_much => {
      size = rng.between(1, bytes.size)
      start = rng.between(0, bytes.size - size)
      bytes.remove_range(start, start + size)
    }
    :copy_line => {
      (start, end) = line_around(bytes, at)
      (to, _) = line_around(bytes, rng.between(0, bytes.size))
      insert_copy(edit bytes, start, end, to)
    }
    :remove_line => {
      (start, end) = line_around(bytes, at)
      bytes.remove_range(start, end)
    }
  }
}

// Returns a number from 1 to `most`. Each power of two is about as likely as any other, so a large
// input gets both fine edits and sweeping ones.
fn favor_small(edit rng: Rng, most: Int) -> Int {
  require most >= 1

  var scales = 1
  while (1 << (scales - 1)) < most { scales += 1 }
  rng.between(1, min(1 << rng.below(scales), most))
}

fn any_byte(edit rng: Rng, input: [u8]) -> u8 {
  match rng.below(4) {
    0 => edge_bytes[rng.below(edge_bytes.size)]
    1 if not input.is_empty() => input[rng.below(input.size)]
    2 => u8(rng.between(' ', '~'))
    else => u8(rng.below(256))
  }
}

// Returns where the line that has this position starts and ends, with its newline.
fn line_around(bytes: [u8], at: Int) -> (Int, Int) {
  start = if bytes[..at].find_last('\n') is some(before) { before + 1 } else { 0 }
  end = if bytes[at..].find('\n') is some(offset) { at + offset + 1 } else { bytes.size }
  (start, end)
}

fn insert_copy(edit bytes: List<u8>, start: Int, end: Int, to: Int) {
  bytes = concat([bytes[..to], bytes[start..end], bytes[to..]])
}
