import random
import ./plain

test "a stream worked by hand" {
  encoded = encode(Code.of(plain.lettered(["0", "10", "110", "111"])), "abcdb")
  expect encoded.bytes == [0b0_10_110_11, 0b1_10_00000] and encoded.bit_count == 11
  expect encoded.stream().bit_count == 11
}

test "no data takes no bits" {
  encoded = encode(Code.of([]), "")
  expect encoded.bytes == [] and encoded.bit_count == 0
}

test "the first byte with no word is reported" {
  code = Code.of(plain.lettered(["0", "1"]))
  expect encode(code, "abzay", block_size: each(1, 3, 9)) fails MissingWord { symbol: 'z' }
}

test "the stream is the words one after another, wherever the blocks end" (seed: u64) {
  var rng = random.new(seed)
  words = plain.any_words(edit rng)
  data = plain.any_data(words, rng.below(400), edit rng)
  bits = plain.encode(words, data)
  for block_size in [1, 2, 1 + rng.below(100), default_block_size] {
    encoded = encode(Code.of(words), data, block_size)
    expect encoded.bit_count == bits.size
    expect encoded.bytes == plain.to_bytes(bits)
  }
}
