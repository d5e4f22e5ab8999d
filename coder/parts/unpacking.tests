import random
import ../code { Code }
import ../packed { pack, unpack }
import ../plain { old_sample }

type Verdict = whole(Size) | damaged(Damaged)

// Returns all that the parts give, and the first failure or else the count. After a failure, each
// call has to fail in the same way.
fn unpack_parts(parts: [List<u8>], threads: Threads = 4) -> (List<u8>, Verdict) {
  var unpacking = Unpacking.new(threads), symbols = List<u8>()
  for part in parts {
    symbols.extend(unpacking.add(part) catch damage {
      expect damage is :not_packed | :bad_code
      return (symbols, lasting(damage, edit unpacking))
    })
  }

  count = unpacking.finish() catch damage { return (symbols, lasting(damage, edit unpacking)) }
  (symbols, :whole(count))
}

fn lasting(damage: Damaged, edit unpacking: Unpacking) -> Verdict {
  for part in ["", "a", "SDA2"] {
    expect unpacking.add(part) fails Damaged(again) and again == damage
    expect unpacking.finish() fails Damaged(again) and again == damage
  }

  :damaged(damage)
}

fn singly(bytes: [u8]) -> List<List<u8>> { bytes.map(byte => [byte]) }

fn expect_unpacked(bytes: [u8], symbols: Str, verdict: Verdict) {
  expect unpack_parts([bytes]) == (symbols.bytes, verdict)
  expect unpack_parts(singly(bytes)) == (symbols.bytes, verdict)
}

test "data in the old format is unpacked a byte at a time" {
  var unpacking = Unpacking.new(4)
  for byte in old_sample[..37] { expect unpacking.add([byte]) == [] }
  expect unpacking.add([old_sample[37]]) == "abra".bytes
  expect unpacking.add([old_sample[38]]) == "cada".bytes
  expect unpacking.add([old_sample[39]]) == "bra".bytes
  expect unpacking.finish() == 11
}

test "the start of data that's cut short is salvaged" {
  expect_unpacked(old_sample[..39], "abracada", :damaged(:wrong_size))
}

test "every way of cutting data in three gives the same" {
  bytes = each(old_sample, pack(Code.of(plain.lettered(["0", "10"])), "abba"))
  data = unpack(bytes, 1)
  for second in 0..=bytes.size {
    for first in 0..=second {
      expect unpack_parts([bytes[..first], bytes[first..second], bytes[second..]])
        == (data, :whole(data.size))
    }
  }
}

// Its header has 36 bytes, and its stream is 0100.
fn aba() -> List<u8> { pack(Code.of(plain.lettered(["0", "10"])), "aba") }

test "damage to the stream gives what can be read, and is named at the end" {
  (stream, symbols, damage) = each(
    (u8(0b0110_0000), "a", Damaged.no_word(1)),
    (0b0010_0000, "aab", :wrong_checksum),
    (0b0000_0000, "aaa", :wrong_count),
  )

  expect_unpacked(aba(), "aba", :whole(3))
  expect_unpacked(aba()[..36] + [stream], symbols, :damaged(damage))
  expect_unpacked(aba()[..36] + [stream, 0], symbols, :damaged(:wrong_size))
}

test "a bit with no word is found even after the header's count of symbols" {
  var bytes = aba()[..36] + [0b0000_0110]
  bytes[27] = 8
  expect_unpacked(bytes, "aaa", :damaged(:no_word(5)))
}

test "data that isn't packed has failed by its fourth byte" {
  var unpacking = Unpacking.new(4)
  expect unpacking.add("SD") == []
  expect unpacking.add("A3") fails :not_packed
  expect unpack_parts([]) == ([], :damaged(:not_packed))
  expect_unpacked("SDA", "", :damaged(:not_packed))
  expect_unpacked("SDA2", "", :damaged(:wrong_size))
}

test "a header's huge counts are only judged at the end" {
  (symbol_count, bit_count) = each((u64(1) << 40, u64(1) << 41), (u64.max_value(), u64.max_value()))
  var bytes = aba()
  bytes.store_be64(12, symbol_count)
  bytes.store_be64(20, bit_count)
  expect_unpacked(bytes, "abaaaaa", :damaged(:wrong_size))
}

test "a bad code has failed by the end of its table" {
  var bytes = aba(), unpacking = Unpacking.new(4)
  bytes[35] = 0b00
  expect unpacking.add(bytes[..35]) == []
  expect unpacking.add(bytes[35..36]) fails :bad_code
}

test "the longest table there can be is a bad code, unless it's cut short" {
  words = [u8('a'), 56, 1, 2, 3, 4, 5, 6, 7].repeat(65_535)
  bytes = concat([aba()[..28], [0xff, 0xff], words])
  expect_unpacked(bytes, "", :damaged(:bad_code))
  expect unpack_parts([bytes[..bytes.size - 1]]) == ([], :damaged(:wrong_size))
}

test "a part after an end that succeeded is extra bytes" {
  var unpacking = Unpacking.new(4)
  expect unpacking.add(aba()) == "aba".bytes
  expect unpacking.finish() == 3
  expect unpacking.add([0]) == []
  expect unpacking.finish() fails :wrong_size
}

test "unpacking never ends in success if one byte has changed" {
  for at in 0..aba().size {
    for change in [1, 2, 0x10, 0x80, 0xFF] {
      var damaged = aba()
      damaged[at] ^= u8(change)
      expect unpack_parts([damaged[..at], damaged[at..]]).1 is :damaged(_)
    }
  }
}

test "any parts of any data get the verdict of the whole, and on success its bytes" (
  seed: u64,
  threads: Threads,
) {
  var rng = random.new(seed)
  words = if rng.chance(0.8) { plain.any_words(edit rng) } else { plain.uniform_words(5, edit rng) }
  var bytes = pack(Code.of(words), plain.any_data(words, rng.below(1 << rng.below(14)), edit rng))
  if rng.chance(0.3) { bytes = concat(["ANY1", bytes[12..]]) }
  for _ in 0..rng.below(3) {
    bytes[rng.below(min(bytes.size, [40, bytes.size][rng.below(2)]))] ^= u8(1 << rng.below(8))
  }

  if rng.chance(0.15) { bytes.truncate(rng.below(bytes.size)) }
  if rng.chance(0.1) { bytes.push(0) }
  (symbols, verdict) = unpack_parts(plain.any_parts(bytes, edit rng), threads)

  // Even what's salvaged doesn't depend on the cuts.
  expect unpack_parts([bytes], 1) == (symbols, verdict)
  match verdict {
    :whole(count) => expect unpack(bytes, 1) == symbols and count == symbols.size
    :damaged(damage) => expect unpack(bytes, 1) fails Damaged(found) and found == damage
  }
}
