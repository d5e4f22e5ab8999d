import random
import ../packed { pack }
import ../plain

fn pack_parts(code: Code, parts: [List<u8>]) -> List<u8> {
  var packing = Packing.new(code)
  var bytes = List.filled(packing.header_size, u8(0))
  for part in parts { bytes.extend(packing.add(part)) }
  end = packing.finish()
  bytes.extend(end.rest)
  bytes[..packing.header_size].copy_from(end.header)
  bytes
}

test "the header's size comes first, and the header last" {
  var packing = Packing.new(Code.of(plain.abc()))
  expect packing.header_size == 39
  expect packing.add("abc") == []
  expect packing.add("bca") == [0x5d]
  end = packing.finish()
  expect end.rest == [0x80]
  expect end.header == [
    0x53, 0x44, 0x41, 0x32, 0x48, 0x7c, 0x46, 0xc3, 0x82, 0x89, 0x50, 0xf8, 0, 0, 0, 0, 0, 0, 0, 6,
    0, 0, 0, 0, 0, 0, 0, 0x0a, 0, 3, 0x61, 1, 0, 0x62, 2, 2, 0x63, 2, 3,
  ]
}

test "a part after the end goes on as if the end hadn't been asked for" {
  code = Code.of(plain.abc())
  var packing = Packing.new(code)
  expect packing.add("abc") == []
  expect packing.finish() == PackingEnd { rest: [0x58], header: pack(code, "abc")[..39] }
  expect packing.add("bca") == [0x5d]
  expect packing.finish() == PackingEnd { rest: [0x80], header: pack(code, "abcbca")[..39] }
}

test "no parts are packed as empty data is" {
  code = Code.of(each(plain.abc(), []))
  expect Packing.new(code).finish() == PackingEnd { rest: [], header: pack(code, "") }
}

test "a part names its first byte with no word, and so does every later call" {
  var packing = Packing.new(Code.of(plain.abc()))
  expect packing.add("ab") == []
  for part in ["czy", "a"] {
    expect packing.add(part) fails MissingWord { symbol: 'z' }
    expect packing.finish() fails MissingWord { symbol: 'z' }
  }
}

test "any parts are packed as the whole is" (seed: u64) {
  var rng = random.new(seed)
  words = plain.any_words(edit rng)
  data = plain.any_data(words, rng.below(1000), edit rng)
  expect pack_parts(Code.of(words), plain.any_parts(data, edit rng)) == pack(Code.of(words), data)
}

test "the checksum is right wherever the stream ends in a block" {
  // The body has 27 bytes before its stream, and each a takes a bit.
  code = Code.of(plain.abc())
  size = 8 * (each(1, 3) * (1 << 16) - 27) + each(-8, -1, 0, 1, 8)
  data = "cb" + "a".repeat(size - 4)
  expect pack_parts(code, data.bytes.chunks(200_003).map(part => copy part)) == pack(code, data)
}
