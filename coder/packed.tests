import random
import ./plain

// The stream is 0 10 110000000 0, and starts at byte 40.
fn sample() -> List<u8> {
  pack(Code.of(plain.lettered(["0", "10", "110000000"])), "abca")
}

fn with_byte(at: Size, byte: u8) -> List<u8> {
  var bytes = sample()
  bytes[at] = byte
  bytes
}

test "the format, worked by hand" {
  counts: List<u8> = [0, 0, 0, 0, 0, 0, 0, 4, 0, 0, 0, 0, 0, 0, 0, 13, 0, 3]
  words: List<u8> = ['a', 1, 0b0, 'b', 2, 0b10, 'c', 9, 0b1, 0b1000_0000]
  body = concat([counts, words, [0b0_10_11000, 0b0000_0_000]])
  expect sample() == concat(["SDA2", u64(0x69af_3a5b_d8cd_d96e).be_bytes(), body])
  expect unpack(concat(["ANY1", body]), 2) == "abca".bytes
  expect unpack(sample(), 2) == "abca".bytes
}

test "unpacking undoes packing, with any code" (seed: u64, threads: Threads) {
  var rng = random.new(seed)
  words = plain.any_words(edit rng)
  data = plain.any_data(words, rng.below(300), edit rng)
  expect unpack(pack(Code.of(words), data), threads) == data
}

test "no data can be packed with no words" { expect unpack(pack(Code.of([]), ""), 1) == [] }

test "data that's cut short anywhere, or runs on, is refused" {
  for size in 0..4 { expect unpack(sample()[..size], 1) fails :not_packed }
  for size in 4..sample().size { expect unpack(sample()[..size], 1) fails :wrong_size }
  expect unpack(sample() + [0], 1) fails :wrong_size
}

test "each kind of damage is named" {
  expect unpack(with_byte(3, '1'), 1) fails :not_packed
  expect unpack(with_byte(each(4..12), 0), 1) fails :wrong_checksum
  expect unpack(with_byte(each(12, 13), 0xFF), 1) fails :wrong_count
  expect unpack(with_byte(19, each(3, 5)), 1) fails :wrong_count
  expect unpack(with_byte(each(20, 21), 0xFF), 1) fails :wrong_size
  expect unpack(with_byte(30, 'z'), 1) fails :wrong_checksum
  expect unpack(with_byte(31, each(0, 57)), 1) fails :bad_code
  expect unpack(with_byte(32, each(1, 2)), 1) fails :bad_code
  expect unpack(with_byte(33, 'a'), 1) fails :bad_code
  expect unpack(with_byte(40, 0b0_10_11100), 1) fails :no_word(3)
  expect unpack(with_byte(41, 0b0000_0_001), 1) fails :wrong_checksum
}

test "the checksum is only blamed if nothing else is wrong with the stream" {
  bytes = pack(Code.of(plain.lettered(["0", "10"])), "aba")
  header = bytes[..bytes.size - 1]
  expect bytes == header + [0b0100_0000]
  expect unpack(header + [0b0110_0000], 1) fails :no_word(1)
  expect unpack(header + [0b0010_0000], 1) fails :wrong_checksum
  expect unpack(header + [0b0000_0000], 1) fails :wrong_count
}

test "data in the old format still unpacks, and fails as it did" {
  bytes = plain.old_sample
  expect unpack(bytes, 2) == "abracadabra".bytes
  for size in 0..4 { expect unpack(bytes[..size], 2) fails :not_packed }
  for size in 4..bytes.size { expect unpack(bytes[..size], 2) fails :wrong_size }
  expect unpack(bytes + [0], 2) fails :wrong_size
  for at in 0..4 {
    for change in 1..=255 {
      var damaged = copy bytes
      damaged[at] ^= u8(change)
      expect unpack(damaged, 2) fails :not_packed
    }
  }
}

type Accident = flipped | zeroed | overwritten | swapped | copied

// Spoils a stretch of the bytes, which may be anywhere and of any size.
fn spoil(edit bytes: [u8], accident: Accident, edit rng: random.Rng) {
  size = rng.between(1, min(bytes.size, 1 << rng.below(12)))
  (at, other) = (rng.below(bytes.size - size + 1), rng.below(bytes.size - size + 1))
  match accident {
    :flipped => bytes[at] ^= u8(1 << rng.below(8))
    :zeroed => bytes[at..at + size].fill(0)
    :overwritten => bytes[at..at + size].copy_from(List.filled_by(size, _ => u8.wrap(rng.next())))
    :swapped => {
      for i in 0..size { bytes.swap(at + i, other + i) }
    }
    :copied => bytes.copy_items(other, at, size)
  }
}

test "whatever happens to packed data, it's refused, and alike on any number of threads" (
  seed: u64,
  accidents: [Accident; 2],
  threads: Threads,
) {
  var rng = random.new(seed)

  // Any bits are words of a uniform code, so only a checksum can show damage to its stream.
  words = if rng.chance(0.5) { plain.any_words(edit rng) } else { plain.uniform_words(4, edit rng) }
  bytes = pack(Code.of(words), plain.any_data(words, rng.below(3000), edit rng))
  var damaged = copy bytes
  for accident in accidents {
    spoil(edit damaged, accident, edit rng)
    if damaged != bytes {
      expect refusal(damaged, threads) is some(why) and why == refusal(damaged, 1)
    }
  }
}

fn refusal(bytes: [u8], threads: Threads) -> Damaged? {
  _ = unpack(bytes, threads) catch damage { return damage }
  none
}

test "a changed byte fails as it does in the old format, or else for the checksum" {
  for at in body_start..sample().size {
    for byte in [0, 1, 2, 8, 56, 0x80, 0xFF] {
      if byte == sample()[at] { continue }
      damaged = with_byte(at, u8(byte))
      old_damaged = concat([old_magic, damaged[body_start..]])
      expect refusal(damaged, 2) == (refusal(old_damaged, 2) else :wrong_checksum)

      // With no checksum the data may be wrong, but it has the size that's stated.
      data = unpack(old_damaged, 2) catch _ { continue }
      expect u64(data.size) == old_damaged.load_be64(4)
    }
  }
}

test "a changed byte fails as it does in `unpack`, and leaves memory of any size alone" {
  before = List.filled(each(0, 3, 4, 9), u8('.'))
  for at in 0..sample().size {
    for change in [1, 2, 8, 0x40, 0xFF] {
      damaged = with_byte(at, sample()[at] ^ u8(change))
      var memory = copy before
      expect unpack_into(damaged, edit memory, 2) fails Damaged(why) and why == refusal(damaged, 1)
      expect memory == before
    }
  }
}

test "a stream with more symbols than its header says isn't written beyond that count" {
  var bytes = concat([old_magic, with_byte(19, 3)[body_start..]]), memory = copy "......".bytes
  expect unpack_into(bytes, edit memory, 2) fails Damaged.wrong_count
  expect memory.ends_with("...")
}

test "unpacking into memory agrees with `unpack`, in either format and whatever the damage" (
  seed: u64,
  is_old: Bool,
  accident: Accident?,
  threads: Threads,
) {
  var rng = random.new(seed)
  words = if rng.chance(0.5) { plain.any_words(edit rng) } else { plain.uniform_words(4, edit rng) }
  data = plain.any_data(words, rng.below(3000), edit rng)
  var bytes = pack(Code.of(words), data)
  if is_old { bytes = concat([old_magic, bytes[body_start..]]) }
  if accident is some(kind) { spoil(edit bytes, kind, edit rng) }
  for size in [0, rng.below(data.size + 1), data.size, data.size + 9] {
    before = List.filled_by(size, _ => u8.wrap(rng.next()))
    var memory = copy before
    expected = unpack(bytes, 1) catch damage {
      expect unpack_into(bytes, edit memory, threads) fails Damaged(same) and same == damage
      expect is_old or memory == before
      continue
    }

    if size < expected.size {
      expect unpack_into(bytes, edit memory, threads) fails NoRoom(short)
        and short.needed == expected.size
      expect memory == before
    } else {
      expect unpack_into(bytes, edit memory, threads) == expected.size
      expect memory == expected + before[expected.size..]
    }
  }
}
