import ./huffman
import ./plain

fn lengths_of(code: Code) -> Map<u8, Int> {
  Map.of(code.words, word => (word.symbol, Int(word.length)))
}

test "swapping branches moves whole subtrees" {
  words = plain.lettered(["0", "100", "101", "11"]).map(word => swap_branches(word, 0b10, 0b11, 2))
  expect words == plain.lettered(["0", "110", "111", "10"])
}

test "a code that never recovers in a run is replaced by one that does" {
  start = Code.of(plain.lettered(["0", "10", "110", "111"]))
  choice = choose(start, "dddd", 9)
  expect choice.tried[0].lost == 8 and choice.recovery.lost == 0
  expect lengths_of(choice.code) == lengths_of(start)
}

test "one try keeps the code that it started from" {
  start = huffman.code_for(huffman.count("abracadabra"))
  choice = choose(start, "abracadabra", 1)
  expect choice.code == start and choice.tried == [choice.recovery]
}

test "there's no search if the first code is always in step" {
  data = each("", "a", "abcd")
  expect choose(huffman.code_for(huffman.count(data)), data, 50).tried.size == 1
}

test "the choice is the best that was tried, and is just as compact" (seed: u64) {
  var rng = random.new(seed)
  data = List.filled_by(rng.below(30), _ => u8(rng.below(1 + rng.below(12))))
  start = huffman.code_for(huffman.count(data))
  tries = rng.between(1, 20)
  choice = choose(start, data, tries)
  expect lengths_of(choice.code) == lengths_of(start)
  expect plain.encode(choice.code.words, data).size == plain.encode(start.words, data).size
  expect choice.recovery == Sample.of(data).measure(choice.code)
  expect choice.tried[0] == Sample.of(data).measure(start)
  expect choice.tried.map(recovery => recovery.total_bits).min() == choice.recovery.total_bits
  expect choice.tried.size == tries
    or (choice.tried.size < tries and choice.recovery.total_bits == 0)
}

// The proof only covers calls that return.
test "any code can be varied, even one with gaps or very long words" (seed: u64) {
  var rng = random.new(seed)
  words = plain.any_words(edit rng)
  sample = Sample.of(plain.any_data(words, 30, edit rng))
  var code = Code.of(words)
  for _ in 0..5 { code = vary(code, sample, edit rng) }
  expect lengths_of(code) == lengths_of(Code.of(words))
}
