// The plain writing that encoding is proved against: each byte's word, one after another. None of
// this is compiled.

import ./bits { bit_of, top_bit }
import ./code { Code, Word, words_differ }

pub spec fn word_for(code: Code, symbol: u8) -> Word? {
  opaque

  claim if result is some(word) { code.words.has(word) and word.symbol == symbol }

  code.words.first_where(word => word.symbol == symbol)
}

// The first byte that the code has no word for, if there is one.
pub spec fn first_missing(code: Code, data: [u8]) -> u8? {
  data.first_where(symbol => word_for(code, symbol) is none)
}

// The bits of a symbol's word. There are none if it has no word.
pub spec fn spelling_of(code: Code, symbol: u8) -> [Bool] {
  opaque

  claim result.size == (word_for(code, symbol)?.length else 0)

  word = word_for(code, symbol) else return []
  range_list(0, word.length).map(i => top_bit(word.aligned(), i))
}

pub spec fn bits_for(code: Code, data: [u8]) -> [Bool] {
  opaque

  claim result.size <= 56 * data.size

  last = data.last() else return []
  bits_for(code, data[..data.size - 1]) + spelling_of(code, last)
}

// Whether some bytes have these bits, with zeros after them.
pub spec fn is_packed(bytes: [u8], bits: [Bool]) -> Bool {
  opaque
  every i in 0..8 * bytes.size { bit_of(bytes, i) == (bits.get(i) else false) }
}

pub spec fn zeros(count: Int) -> [Bool] {
  claim result.size == max(count, 0) and every bit in result { not bit }

  range_list(0, max(count, 0)).map(_ => false)
}

pub proof fn word_is_for_symbol(code: Code, word: Word) {
  require code.words.has(word)
  claim word_for(code, word.symbol) == word

  unfold word_for(code, word.symbol)
  if code.words.find_where(other => other.symbol == word.symbol) is some(i)
      and code.words.find(word) is some(j)
      and i < j {
    words_differ(code, i, j)
  }
}

pub proof fn writes_one_more(code: Code, data: [u8], from: Int, at: Int) {
  require 0 <= from <= at < data.size
  claim bits_for(code, data[from..at + 1])
    == bits_for(code, data[from..at]) + spelling_of(code, data[at])

  unfold bits_for(code, data[from..at + 1])
  prove data[from..at + 1][..at - from] == data[from..at]
}

pub proof fn writes_in_parts(code: Code, data: [u8], from: Int, middle: Int, end: Int) {
  require 0 <= from <= middle <= end <= data.size
  claim bits_for(code, data[from..end])
    == bits_for(code, data[from..middle]) + bits_for(code, data[middle..end])
  decreases end

  if end > middle {
    writes_in_parts(code, data, from, middle, end - 1)
    writes_one_more(code, data, from, end - 1)
    writes_one_more(code, data, middle, end - 1)
  } else {
    unfold bits_for(code, data[middle..end])
  }
}

// The coded data's size depends only on the lengths of its words.
pub proof fn size_is_sum(code: Code, data: [u8]) {
  claim bits_for(code, data).size == data.sum(symbol => spelling_of(code, symbol).size)
  decreases data.size

  unfold bits_for(code, data)
  if data.size > 0 { size_is_sum(code, data[..data.size - 1]) }
}
