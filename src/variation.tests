test "a variation differs from its input, and its seed repeats it" (input: List<u8>, seed: u32) {
  var first = random.new(seed), second = random.new(seed)
  variation = vary(edit first, input)
  expect variation != input and variation == vary(edit second, input)
}

test "the edits of lines keep them whole" (seed: u32) {
  var rng = random.new(seed), bytes = copy "one\ntwo\nsix\n".bytes
  apply(:copy_line, edit rng, edit bytes)
  expect bytes.size == 16
  apply(:remove_line, edit rng, edit bytes)
  expect bytes.size == 12 and bytes.words().all(word => "one two six".bytes.contains(word))
}

test "keeping each smaller variation soon strips a bulky input to what matters" {
  var rng = random.new(each(1..=5)), input = List.filled(20_000, u8('.'))
  input[12_345] = '!'
  for _ in 0..1000 {
    variation = vary(edit rng, input)
    if variation.has('!') and variation.size < input.size { input = variation }
  }

  expect input == "!".bytes
}
