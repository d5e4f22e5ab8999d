// The plain writing that encoding is proved against: each byte's word, one after another. None of
// this is compiled.

import ./bits { bit_of, top_bit }
import ./code { Code, Word, has_lengths_from, is_equally_compact, word_is_found, words_differ }
import ./reading { position_after, read_from, reads_rest, symbol_after }
import ./stream { Stream }

pub spec fn word_for(code: Code, symbol: u8) -> Word? {
  opaque

  claim if result is some(word) { code.words.has(word) and word.symbol == symbol }

  code.words.first_where(word => word.symbol == symbol)
}

// The first byte that the code has no word for, if there is one.
pub spec fn first_missing(code: Code, data: [u8]) -> u8? {
  data.first_where(symbol => word_for(code, symbol) is none)
}

// The bits of a symbol's word. There are none if it has no word.
pub spec fn spelling_of(code: Code, symbol: u8) -> [Bool] {
  opaque

  claim result.size == (word_for(code, symbol)?.length else 0)

  word = word_for(code, symbol) else return []
  range_list(0, word.length).map(i => top_bit(word.aligned(), i))
}

pub spec fn bits_for(code: Code, data: [u8]) -> [Bool] {
  opaque

  claim result.size <= 56 * data.size

  last = data.last() else return []
  bits_for(code, data[..data.size - 1]) + spelling_of(code, last)
}

// Whether some bytes have these bits, with zeros after them.
pub spec fn is_packed(bytes: [u8], bits: [Bool]) -> Bool {
  opaque
  every i in 0..8 * bytes.size { bit_of(bytes, i) == (bits.get(i) else false) }
}

pub spec fn zeros(count: Int) -> [Bool] {
  claim result.size == max(count, 0) and every bit in result { not bit }

  range_list(0, max(count, 0)).map(_ => false)
}

pub proof fn word_is_for_symbol(code: Code, word: Word) {
  require code.words.has(word)
  claim word_for(code, word.symbol) == word

  if code.words.find_where(other => other.symbol == word.symbol) is some(i)
      and code.words.find(word) is some(j)
      and i < j {
    words_differ(code, i, j)
  }
}

pub proof fn writes_one_more(code: Code, data: [u8], from: Int, at: Int) {
  require 0 <= from <= at < data.size
  claim bits_for(code, data[from..at + 1])
    == bits_for(code, data[from..at]) + spelling_of(code, data[at])
}

pub proof fn writes_in_parts(code: Code, data: [u8], from: Int, middle: Int, end: Int) {
  require 0 <= from <= middle <= end <= data.size
  claim bits_for(code, data[from..end])
    == bits_for(code, data[from..middle]) + bits_for(code, data[middle..end])
  decreases end

  if end > middle { writes_in_parts(code, data, from, middle, end - 1) }
}

// The coded data's size depends only on the lengths of its words.
pub proof fn size_is_sum(code: Code, data: [u8]) {
  claim bits_for(code, data).size == data.sum(symbol => spelling_of(code, symbol).size)
  decreases data.size

  if data.size > 0 { size_is_sum(code, data[..data.size - 1]) }
}

pub proof fn are_equally_long(a: Code, b: Code, data: [u8]) {
  require is_equally_compact(a.words, b.words)
  claim bits_for(a, data).size == bits_for(b, data).size
  claim first_missing(a, data) == first_missing(b, data)

  prove every symbol: u8 { word_for(a, symbol)?.length == word_for(b, symbol)?.length } by {
    if word_for(a, symbol) is some(word) { has_same_length(a, b, word) }
  }
}

proof fn has_same_length(a: Code, b: Code, word: Word) {
  require has_lengths_from(a.words, b.words), a.words.has(word)
  claim word_for(b, word.symbol)?.length == word.length

  if b.words.first_where(other => other.symbol == word.symbol and other.length == word.length)
      is some(other) {
    word_is_for_symbol(b, other)
  }
}

pub proof fn order_is_ignored(a: Code, b: Code, data: [u8]) {
  require is_permutation(a.words, b.words)
  claim bits_for(a, data) == bits_for(b, data) and first_missing(a, data) == first_missing(b, data)
  decreases data.size

  prove every symbol: u8 { word_for(a, symbol) == word_for(b, symbol) } by {
    if word_for(a, symbol) is some(word) { word_is_for_symbol(b, word) }
  }

  if data.last() is some(last) { order_is_ignored(a, b, data[..data.size - 1]) }
}

// Whether a stream is the words for some data, and nothing else.
pub spec fn is_written(stream: Stream, code: Code, data: [u8]) -> Bool {
  first_missing(code, data) is none
    and stream.bit_count == bits_for(code, data).size
    and is_packed(stream.bytes, bits_for(code, data))
}

pub proof fn reads_back(stream: Stream, code: Code, data: [u8]) {
  require is_written(stream, code, data)
  claim read_from(code, stream, 0).symbols == data
    and read_from(code, stream, 0).end == stream.bit_count

  reads_back_first(stream, code, data, data.size)
  reads_rest(code, stream, 0, data.size, stream.bit_count)
  prove every i, symbol in data { read_from(code, stream, 0).symbols[i] == symbol } by {
    reads_back_first(stream, code, data, i)
    reads_back_first(stream, code, data, i + 1)
    reads_rest(code, stream, 0, i, bits_for(code, data[0..i]).size)
  }
}

proof fn reads_back_first(stream: Stream, code: Code, data: [u8], count: Int) {
  require is_written(stream, code, data), 0 <= count <= data.size
  claim position_after(code, stream, 0, count) == bits_for(code, data[0..count]).size
  claim if count > 0 { symbol_after(code, stream, 0, count - 1) == data[count - 1] }
  decreases count

  if count > 0 {
    reads_back_first(stream, code, data, count - 1)
    writes_one_more(code, data, 0, count - 1)
    writes_in_parts(code, data, 0, count, data.size)
    at = bits_for(code, data[0..count - 1]).size
    if word_for(code, data[count - 1]) is some(word) {
      prove every i in 0..word.length { top_bit(word.aligned(), i) == bits_for(code, data)[at + i] }
      word_is_found(code, stream, at, word)
    }
  }
}

pub proof fn writes_both(code: Code, first: [u8], second: [u8]) {
  claim bits_for(code, first + second) == bits_for(code, first) + bits_for(code, second)
  claim first_missing(code, first + second)
    == (first_missing(code, first) else first_missing(code, second))
}

pub proof fn each_symbol_takes_a_bit(code: Code, data: [u8]) {
  require first_missing(code, data) is none
  claim data.size <= bits_for(code, data).size
  decreases data.size

  if data.size > 0 { each_symbol_takes_a_bit(code, data[..data.size - 1]) }
}

// Only one run of bytes of each size has these bits.
pub proof fn packs_one_way(a: [u8], b: [u8], bits: [Bool]) {
  require is_packed(a, bits), is_packed(b, bits), a.size == b.size
  claim a == b

  prove every i in 0..a.size { a[i] == b[i] } by {
    prove every k in 0..8 { bit_of(a, 8 * i + k) == bit_of(b, 8 * i + k) }
  }
}

// Bytes that were written after `bits.size % 8` zeros go on from some bits, if their first byte is
// given the last of those.
pub proof fn packs_more(
  done: [u8],
  rest: [u8],
  bits: [Bool],
  fresh: [u8],
  more: [Bool],
  merged: [u8],
) {
  require is_packed(done + rest, bits),
    done.size == bits.size / 8,
    rest.size == Int(bits.size % 8 > 0)
  require is_packed(fresh, zeros(bits.size % 8) + more), fresh.size >= rest.size
  require merged == if rest.size == 0 { fresh } else { fresh.with_item_at(0, fresh[0] | rest[0]) }
  claim is_packed(done + merged, bits + more)
}
