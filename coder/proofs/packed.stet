part of packed

spec fn size_of(words: [Word]) -> Int {
  claim result >= 0

  words.sum(word => 2 + word.length.ceil_div(8))
}

// Where in a body a table of these words ends.
pub spec fn table_end(words: [Word]) -> Int { table_start + size_of(words) }

spec fn has_word(bytes: [u8], at: Int, word: Word) -> Bool {
  end = at + 2 + word.length.ceil_div(8)
  0 <= at
    and end <= bytes.size
    and bytes[at] == word.symbol
    and bytes[at + 1] == word.length
    and big_endian(bytes[at + 2..end]) == word.bits
}

pub spec fn has_words(bytes: [u8], at: Int, words: [Word]) -> Bool {
  every i, word in words { has_word(bytes, at + size_of(words[..i]), word) }
}

pub spec fn has_code(bytes: [u8], words: [Word]) -> Bool {
  bytes.size >= table_start
    and bytes.load_be16(16) == words.size
    and has_words(bytes, table_start, words)
}

spec fn is_described(bytes: [u8], words: [Word], symbol_count: Int, bit_count: Int) -> Bool {
  bit_count >= 0
    and has_code(bytes, words)
    and bytes.load_be64(0) == symbol_count
    and bytes.load_be64(8) == bit_count
    and bytes.size == table_end(words) + bit_count.ceil_div(8)
}

spec fn is_possible(words: [Word], symbol_count: Int, bit_count: Int) -> Bool {
  symbol_count == 0 or any word in words { symbol_count * word.length <= bit_count }
}

spec fn is_body_for(bytes: [u8], code: Code, symbol_count: Int, bit_count: Int) -> Bool {
  is_described(bytes, code.words, symbol_count, bit_count)
    and is_possible(code.words, symbol_count, bit_count)
}

spec fn can_be_accepted(words: [Word]) -> Bool {
  (every symbol: u8 { words.count(word => word.symbol == symbol) <= 1 }) and every first in words {
    every second in words { first == second or not first.begins(second.aligned()) }
  }
}

proof fn count_is_possible(code: Code, data: [u8]) {
  require first_missing(code, data) is none
  claim is_possible(code.words, data.size, bits_for(code, data).size)
}

proof fn words_move(bytes: [u8], other: [u8], words: [Word]) {
  require table_start + other.size <= bytes.size,
    bytes[table_start..table_start + other.size] == other,
    has_words(other, 0, words)
  claim has_words(bytes, table_start, words)
}

proof fn adds_a_word(bytes: [u8], before: [u8], words: [Word], word: Word) {
  spec spelling = word.bits.be_bytes()[8 - word.length.ceil_div(8)..]

  require before.size == size_of(words), has_words(before, 0, words)
  require bytes == before + [word.symbol, u8(word.length)] + spelling

  claim has_words(bytes, 0, words + [word])

  low_bytes_are_enough(word.bits, word.length.ceil_div(8))
}

proof fn low_bytes_are_enough(bits: u64, count: Int) {
  require 1 <= count <= 7, bits >> (8 * count) == 0
  claim big_endian(bits.be_bytes()[8 - count..]) == bits
}

proof fn stream_is_kept(stream: [u8], encoded: [u8], first: Int, bits: [Bool]) {
  require 0 <= first <= encoded.size, stream == encoded[first..]
  require is_packed(encoded, zeros(8 * first) + bits)
  claim is_packed(stream, bits)
}

pub spec fn is_description(bytes: [u8], code: Code, symbol_count: Int, bit_count: Int) -> Bool {
  bytes.size == table_end(code.words)
    and has_code(bytes, code.words)
    and bytes.load_be64(0) == symbol_count
    and bytes.load_be64(8) == bit_count
}

proof fn makes_body(body: [u8], description: [u8], stream: [u8], code: Code, data: [u8]) {
  spec bits = bits_for(code, data)

  require body == description + stream, is_description(description, code, data.size, bits.size)
  require first_missing(code, data) is none,
    stream.size == bits.size.ceil_div(8),
    is_packed(stream, bits)

  claim is_body(body, code, data)
}

proof fn has_one_table(a: [u8], b: [u8], words: [Word], count: Int) {
  spec end = table_end(words[..count])

  require has_code(a, words), has_code(b, words), 0 <= count <= words.size

  claim end <= min(a.size, b.size) and a[table_start..end] == b[table_start..end]

  decreases count

  if count > 0 {
    has_one_table(a, b, words, count - 1)
    at = table_end(words[..count - 1])
    big_endian_order(a[at + 2..end], b[at + 2..end])
  }
}

proof fn has_one_body(a: [u8], b: [u8], code: Code, data: [u8]) {
  require is_body(a, code, data), is_body(b, code, data)
  claim a == b

  has_one_table(a, b, code.words, code.words.size)
  packs_one_way(a[table_end(code.words)..], b[table_end(code.words)..], bits_for(code, data))
}
