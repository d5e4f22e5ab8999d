import random
import ../plain

fn start(bit_count: i128) -> Decoding { Decoding.new(Code.of(plain.abc()), bit_count, 4) }

test "each part gives the symbols whose words it completes" {
  var decoding = start(10)
  expect decoding.add([0x5d]) == "abcb".bytes
  expect decoding.add([]) == []
  expect decoding.add([0x80]) == "ca".bytes
  if each(false, true) { expect decoding.add([0xff]) == [] }
  expect decoding.finish() == 6
}

test "the end judges the count of bits, however large or negative" {
  stated = each(i128(10), i128.max_value(), -1, i128.min_value())
  var decoding = start(stated)
  expect decoding.add([0x5d]) == (if stated < 0 { "" } else { "abcb" }).bytes
  expect decoding.finish() fails BadBitCount(bad) and bad == BadBitCount { stated, available: 8 }
}

test "a stream that ends inside a word fails at that word" {
  var decoding = start(8)
  expect decoding.add([0x5d]) == "abcb".bytes
  expect decoding.finish() fails NoWord { at: 7 }
  expect decoding.add([]) fails NoWord { at: 7 }
}

test "once the end has failed, even the part that was missing fails in the same way" {
  var decoding = start(10)
  _ = decoding.add([0x5d])
  for _ in 0..2 {
    expect decoding.finish() fails BadBitCount { stated: 10, available: 8 }
    expect decoding.add([0x80]) fails BadBitCount { stated: 10, available: 8 }
  }
}

test "an end that succeeds changes nothing" {
  var decoding = start(0)
  expect decoding.finish() == 0
  expect decoding.add([0x5d]) == []
  expect decoding.finish() == 0
}

test "the longest word can be cut anywhere" {
  words = plain.lettered(["0", "1".repeat(56)])
  data = "a".repeat(each(0..8)) + "bba"
  bits = plain.encode(words, data)
  bytes = plain.to_bytes(bits)
  for cut in 0..bytes.size {
    var decoding = Decoding.new(Code.of(words), bits.size, 1)
    expect decoding.add(bytes[..cut]) + decoding.add(bytes[cut..]) == data.bytes
  }
}

test "any parts of any stream give what one plain reader has found by then" (
  seed: u64,
  threads: Threads,
) {
  var rng = random.new(seed)
  words = plain.any_words(edit rng)
  var bits = plain.encode(words, plain.any_data(words, rng.below(1 << rng.below(14)), edit rng))
  if rng.chance(0.4) {
    bits.insert(rng.between(0, bits.size), plain.any_bits(9, edit rng))
  }

  stated = bits.size + if rng.chance(0.6) { 0 } else { rng.between(-200, 200) }
  bits.add(plain.any_bits(rng.below(100), edit rng))
  bytes = plain.to_bytes(bits)
  truth = plain.read_from(words, (bits + "0000000").first_bytes(stated.clamp(0, 8 * bytes.size)))

  var decoding = Decoding.new(Code.of(words), stated, threads), size = 0, count = 0
  for part in plain.any_parts(bytes, edit rng) {
    size += part.size
    completed = truth.boundaries.partition_point(end => end <= 8 * size) - 1
    expect decoding.add(part) == truth.symbols[count..completed]
    count = completed
  }

  if not (0 <= stated <= 8 * size) {
    expect decoding.finish() fails BadBitCount(bad)
      and bad == BadBitCount { stated, available: 8 * size }
  } else if truth.stuck_at is some(stuck_at) {
    expect decoding.finish() fails NoWord { at: stuck_at }
  } else {
    expect decoding.finish() == truth.symbols.size
  }
}
