import random
import ./plain

test "a stream worked by hand" {
  encoded = encode(Code.of(plain.lettered(["0", "10", "110", "111"])), "abcdb")
  expect encoded.bytes == [0b0_10_110_11, 0b1_10_00000] and encoded.bit_count == 11
  expect encoded.stream().bit_count == 11
}

test "no data takes no bits" {
  encoded = encode(Code.of([]), "")
  expect encoded.bytes == [] and encoded.bit_count == 0
}

test "the first byte with no word is reported" {
  code = Code.of(plain.lettered(["0", "1"]))
  plan = Plan { block_size: each(1, 3, 9, 200), has_pairs: false }
  expect encode_after(0, code, "abzay", plan) fails MissingWord { symbol: 'z' }
  expect encode_after(0, code, "a".repeat(70) + "zy".repeat(70), plan) fails MissingWord {
    symbol: 'z',
  }
}

test "the stream is the words one after another, wherever the blocks end" (seed: u64) {
  var rng = random.new(seed)
  words = plain.any_words(edit rng)
  data = plain.any_data(words, rng.below(400), edit rng)
  bits = plain.encode(words, data)
  for block_size in [1, 2, 1 + rng.below(100), min_block_size] {
    skipped = rng.below(24)
    plan = Plan { block_size, has_pairs: block_size > 2 and rng.chance(0.5) }
    (bytes, bit_count) = encode_after(skipped, Code.of(words), data, plan)
    expect bit_count == bits.size
    expect bytes == plain.to_bytes("0".repeat(skipped) + bits)
  }
}
