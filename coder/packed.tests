import random
import ./plain

// The stream is 0 10 110000000 0, and starts at byte 32.
fn sample() -> List<u8> {
  pack(Code.of(plain.lettered(["0", "10", "110000000"])), "abca")
}

fn with_byte(at: Size, byte: u8) -> List<u8> {
  var bytes = sample()
  bytes[at] = byte
  bytes
}

test "the format, worked by hand" {
  counts: List<u8> = [0, 0, 0, 0, 0, 0, 0, 4, 0, 0, 0, 0, 0, 0, 0, 13, 0, 3]
  words: List<u8> = ['a', 1, 0b0, 'b', 2, 0b10, 'c', 9, 0b1, 0b1000_0000]
  expect sample() == concat(["ANY1", counts, words, [0b0_10_11000, 0b0000_0_000]])
  expect unpack(sample(), 2) == "abca".bytes
}

test "unpacking undoes packing, with any code" (seed: u64, threads: Threads) {
  var rng = random.new(seed)
  words = plain.any_words(edit rng)
  data = plain.any_data(words, rng.below(300), edit rng)
  expect unpack(pack(Code.of(words), data), threads) == data
}

test "no data can be packed with no words" { expect unpack(pack(Code.of([]), ""), 1) == [] }

test "data that's cut short anywhere, or runs on, is refused" {
  for size in 0..4 { expect unpack(sample()[..size], 1) fails :not_packed }
  for size in 4..sample().size { expect unpack(sample()[..size], 1) fails :wrong_size }
  expect unpack(sample() + [0], 1) fails :wrong_size
}

test "each kind of damage is named" {
  expect unpack(with_byte(3, '2'), 1) fails :not_packed
  expect unpack(with_byte(each(4, 5), 0xFF), 1) fails :wrong_count
  expect unpack(with_byte(11, each(3, 5)), 1) fails :wrong_count
  expect unpack(with_byte(each(12, 13), 0xFF), 1) fails :wrong_size
  expect unpack(with_byte(23, each(0, 57)), 1) fails :bad_code
  expect unpack(with_byte(24, each(1, 2)), 1) fails :bad_code
  expect unpack(with_byte(25, 'a'), 1) fails :bad_code
  expect unpack(with_byte(32, 0b0_10_11100), 1) fails :no_word(3)
}

type Accident = flipped | zeroed | overwritten | swapped | copied

// Spoils a stretch of the bytes, which may be anywhere and of any size.
fn spoil(edit bytes: [u8], accident: Accident, edit rng: random.Rng) {
  size = rng.between(1, min(bytes.size, 1 << rng.below(12)))
  (at, other) = (rng.below(bytes.size - size + 1), rng.below(bytes.size - size + 1))
  match accident {
    :flipped => bytes[at] ^= u8(1 << rng.below(8))
    :zeroed => bytes[at..at + size].fill(0)
    :overwritten => bytes[at..at + size].copy_from(List.filled_by(size, _ => u8.wrap(rng.next())))
    :swapped => {
      for i in 0..size { bytes.swap(at + i, other + i) }
    }
    :copied => bytes.copy_items(other, at, size)
  }
}

test "whatever happens to packed data, it's refused, and alike on any number of threads" (
  seed: u64,
  accidents: [Accident; 2],
  threads: Threads,
) {
  var rng = random.new(seed)

  // Any bits are words of a uniform code, so only a checksum can show damage to its stream.
  words = if rng.chance(0.5) { plain.any_words(edit rng) } else { plain.uniform_words(4, edit rng) }
  bytes = pack(Code.of(words), plain.any_data(words, rng.below(3000), edit rng))
  var damaged = copy bytes
  for accident in accidents {
    spoil(edit damaged, accident, edit rng)
    if damaged != bytes {
      expect refusal(damaged, threads) is some(why) and why == refusal(damaged, 1)
    }
  }
}

fn refusal(bytes: [u8], threads: Threads) -> Damaged? {
  _ = unpack(bytes, threads) catch damage { return damage }
  none
}

test "no change to one byte causes a panic or a result of another size" {
  for at in 0..sample().size {
    for byte in [0, 1, 2, 8, 56, 0x80, 0xFF] {
      damaged = with_byte(at, u8(byte))
      data = unpack(damaged, 2) catch _ { continue }
      expect u64(data.size) == damaged.load_be64(4)
    }
  }
}
