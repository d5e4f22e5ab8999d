import random
import ../plain

test "each part gives the bytes that it completes, and the end gives the padded one" {
  var encoding = Encoding.new(Code.of(plain.abc()))
  expect encoding.finish() == EncodingEnd { rest: [], bit_count: 0 }
  expect encoding.add("abc") == []
  expect encoding.add("") == []
  expect encoding.add("bca") == [0x5d]
  expect encoding.finish() == EncodingEnd { rest: [0x80], bit_count: 10 }

  // The end changed nothing, and this fills the byte that it padded.
  expect encoding.add("ccc") == [0xbf]
  expect encoding.finish() == EncodingEnd { rest: [], bit_count: 16 }
}

test "a part names its first byte with no word, and so does every later call" {
  var encoding = Encoding.new(Code.of(plain.abc()))
  expect encoding.add("ab") == []
  for part in ["czy", "a", "", "y"] {
    expect encoding.add(part) fails MissingWord { symbol: 'z' }
    expect encoding.finish() fails MissingWord { symbol: 'z' }
  }
}

test "any parts give the words one after another, with no whole byte held back" (seed: u64) {
  var rng = random.new(seed)
  words = plain.any_words(edit rng)
  var encoding = Encoding.new(Code.of(words)), bits = "", bytes = List<u8>()
  for part in plain.any_parts(plain.any_data(words, rng.below(400), edit rng), edit rng) {
    bits.add(plain.encode(words, part))
    bytes.extend(encoding.add(part))
    expect bytes.size == bits.size / 8
  }

  end = encoding.finish()
  expect bytes + end.rest == plain.to_bytes(bits) and end.bit_count == bits.size
}
