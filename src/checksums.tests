const empty_hash = "e3b0c44298fc1c149afbf4c8996fb92427ae41e4649b934ca495991b7852b855"

expect line("a", fingerprint([])) == "{empty_hash}  a\n"

test "a line that's cut short or has a hole is skipped, and the others are read" {
  (first, second) = (line("a", empty_hash), line("b", fingerprint("b")))
  expect parse("{first}{second}") == Map.of_pairs([("a", empty_hash), ("b", fingerprint("b"))])

  at = each(0..second.size)
  expect parse(concat([first, second.bytes[..at]])).keys() == ["a"]
  var garbled = copy second.bytes
  garbled[at] = each(0, 0xff)
  found = parse(concat([first, garbled]))
  expect found.get("a") == empty_hash and not found.has("b")
}
