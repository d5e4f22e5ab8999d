// The slow and obvious coder that the real one is tested against, and inputs for both. It works on
// texts of 0s and 1s, and uses nothing of the real coder but its records.

import random
import ./code { Word }
import ../test/codes { split_leaves, uniform_leaves, with_any_symbols }

pub data Reading { symbols: List<u8>, boundaries: List<Int>, stuck_at: Int? }

pub fn spell(word: Word) -> Text { word.bits.to_radix(2, word.length) }

// Reads from bit `start` until the bits end or no word fits.
pub fn read_from(words: [Word], bits: Str, start: Int = 0) -> Reading {
  symbols_by_spelling = Map.of(words, word => (spell(word), word.symbol))
  var reading = Reading { symbols: [], boundaries: [start], stuck_at: none }
  var from = start
  for end in start + 1..=bits.size {
    if symbols_by_spelling.get(bits[from..end]) is some(symbol) {
      reading.symbols.push(symbol)
      reading.boundaries.push(end)
      from = end
    }

    if end - from > 64 { break }
  }

  if from < bits.size { reading.stuck_at = from }
  reading
}

// Packs bits into bytes, and fills the last one with `padding`.
pub fn to_bytes(bits: Str, padding: u8 = '0') -> List<u8> {
  List.filled_by(bits.size.ceil_div(8), i => {
    var byte = u8(0)
    for at in 8 * i..8 * i + 8 { byte = 2 * byte + ((bits.get(at) else padding) - '0') }
    byte
  })
}

// Gives the spellings to the symbols a, b, c and so on.
pub fn lettered(spellings: [Str]) -> List<Word> {
  List.filled_by(spellings.size, i => {
    bits = spellings[i].parse_digits_u64(2) else panic("a spelling is made of 0s and 1s")
    Word { symbol: u8(Int('a') + i), bits, length: spellings[i].size }
  })
}

// Makes a code that may be bushy or deep, and may have gaps.
pub fn any_words(edit rng: random.Rng) -> List<Word> {
  var leaves = split_leaves(edit rng)
  rng.shuffle(edit leaves)
  if rng.chance(0.3) { leaves.truncate(1 + rng.below(leaves.size)) }
  with_any_symbols(leaves, edit rng)
}

// Makes a code whose words' lengths are all multiples of `stride`, by adding bits to their ends.
pub fn strided_words(stride: Int, edit rng: random.Rng) -> List<Word> {
  any_words(edit rng).filter(word => word.length.round_up(stride) <= 56).map(word => {
    added = word.length.round_up(stride) - word.length
    bits = (word.bits << added) + u64(rng.below(1 << added))
    Word { ..word, bits, length: word.length + added }
  })
}

// Makes a code that has every word of this length, for symbols that are picked at random.
pub fn uniform_words(length: Int, edit rng: random.Rng) -> List<Word> {
  with_any_symbols(uniform_leaves(length), edit rng)
}

// Makes data that the words can encode. It may favor short words, and may have long runs.
pub fn any_data(words: [Word], size: Size, edit rng: random.Rng) -> List<u8> {
  by_length = words.sorted_by(word => word.length)
  choices = 1 + rng.below(words.size)
  repeating = [0.0, 0.0, 0.99][rng.below(3)]
  var symbol = by_length[0].symbol
  List.filled_by(size, _ => {
    if not rng.chance(repeating) {
      symbol = by_length[rng.below(if rng.chance(0.9) { choices } else { words.size })].symbol
    }

    symbol
  })
}

pub fn encode(words: [Word], data: [u8]) -> Text {
  spellings = Map.of(words, word => (word.symbol, spell(word)))
  var bits = ""
  for symbol in data {
    bits.add(spellings.get(symbol) else panic("each symbol has a word"))
  }

  bits
}

pub fn any_bits(size: Size, edit rng: random.Rng) -> Text {
  List.filled_by(size, _ => "{rng.below(2)}").join("")
}

// Cuts bytes into parts, which may be empty, shorter than a word or most of the whole.
pub fn any_parts(bytes: [u8], edit rng: random.Rng) -> List<List<u8>> {
  var parts = List<List<u8>>(), at = 0
  scale = rng.between(2, 14)
  while at < bytes.size or rng.chance(0.3) {
    part = bytes[at..].first_items(rng.below(2 << rng.below(scale)))
    parts.push(part)
    at += part.size
  }

  parts
}

// The code that most of the examples use.
pub fn abc() -> List<Word> { lettered(["0", "10", "11"]) }

// "abracadabra", as an earlier version packed it in the old format.
pub const old_sample: List<u8> = [
  0x41, 0x4e, 0x59, 0x31, 0, 0, 0, 0, 0, 0, 0, 0x0b, 0, 0, 0, 0, 0, 0, 0, 0x17, 0, 0x05, 0x61, 0x01,
  0x00, 0x62, 0x03, 0x04, 0x63, 0x03, 0x05, 0x64, 0x03, 0x06, 0x72, 0x03, 0x07, 0x4e, 0xac, 0x9c,
]
