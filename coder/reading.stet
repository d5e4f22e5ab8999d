// The plain reading that decoding is proved against: one word at a time, on one thread. None of
// this is compiled.

import ./bits { byte_in }
import ./code { Code, Word, word_is_found }
import ./stream { Stream }

// The symbols that a reading finds, and the bit where it stops because no whole word starts there.
// That's the stream's end unless it's damaged.
pub spec data Reading { symbols: List<u8>, end: Int }

pub spec fn read_from(code: Code, stream: Stream, from: Int) -> Reading {
  opaque

  claim from <= result.end <= max(from, stream.bit_count)
  decreases stream.bit_count - from

  word = code.word_at(stream, from) else return Reading { symbols: [], end: from }
  rest = read_from(code, stream, from + word.length)
  Reading { symbols: [word.symbol] + rest.symbols, end: rest.end }
}

// Where a reading from bit `from` is after `count` words, or none if it gets stuck before that.
pub spec fn position_after(code: Code, stream: Stream, from: Int, count: Int) -> Int? {
  opaque
  if count <= 0 { return from }
  at = try position_after(code, stream, from, count - 1)
  word = try code.word_at(stream, at)
  at + word.length
}

// The symbol that a reading from bit `from` finds after `count` others.
pub spec fn symbol_after(code: Code, stream: Stream, from: Int, count: Int) -> u8? {
  opaque
  code.word_at(stream, try position_after(code, stream, from, count))?.symbol
}

// Whether the bits from `from` up to `to` are the words of these symbols, and nothing else.
pub spec fn reads(code: Code, stream: Stream, from: Int, symbols: [u8], to: Int) -> Bool {
  opaque
  position_after(code, stream, from, symbols.size) == to
    and every i, symbol in symbols { symbol_after(code, stream, from, i) == symbol }
}

// The same, for the `count` lowest bytes of a number.
pub spec fn reads_packed(
  code: Code,
  stream: Stream,
  from: Int,
  symbols: u64,
  count: Int,
  to: Int,
) -> Bool {
  opaque
  position_after(code, stream, from, count) == to
    and every i in 0..count { symbol_after(code, stream, from, i) == byte_in(symbols, i) }
}

pub proof fn stops_within(code: Code, stream: Stream, from: Int) {
  require from <= stream.bit_count
  claim from <= read_from(code, stream, from).end <= stream.bit_count
  claim from + read_from(code, stream, from).symbols.size <= read_from(code, stream, from).end
  claim code.word_at(stream, read_from(code, stream, from).end) is none
  decreases stream.bit_count - from

  if code.word_at(stream, from) is some(word) { stops_within(code, stream, from + word.length) }
}

pub proof fn reads_nothing(code: Code, stream: Stream, from: Int) {
  claim position_after(code, stream, from, 0) == from
  claim reads(code, stream, from, [], from)
}

pub proof fn reads_a_word(code: Code, stream: Stream, from: Int, count: Int) {
  require count >= 0
  claim if position_after(code, stream, from, count) is some(at)
      and code.word_at(stream, at) is some(word) {
    position_after(code, stream, from, count + 1) == at + word.length
      and symbol_after(code, stream, from, count) == word.symbol
  } else {
    position_after(code, stream, from, count + 1) is none
  }
}

// Once a reading is at a bit, it's the same as one that starts there.
pub proof fn goes_on(code: Code, stream: Stream, from: Int, count: Int, at: Int, more: Int) {
  require count >= 0, more >= 0, position_after(code, stream, from, count) == at
  claim position_after(code, stream, from, count + more) == position_after(code, stream, at, more)
  claim symbol_after(code, stream, from, count + more) == symbol_after(code, stream, at, more)
  decreases more

  if more > 0 { goes_on(code, stream, from, count, at, more - 1) }
}

// Each word moves a reading on, and none runs past the stream's end.
pub proof fn moves_on(code: Code, stream: Stream, from: Int, fewer: Int, more: Int) {
  require 0 <= fewer <= more
  claim if position_after(code, stream, from, more) is some(end) {
    position_after(code, stream, from, fewer) is some(at)
      and at + (more - fewer) <= end
      and (fewer == more or end <= stream.bit_count)
  }

  decreases more

  if fewer < more { moves_on(code, stream, from, fewer, more - 1) }
}

// A reading that gets to bit `at` has the rest of its symbols from there.
pub proof fn reads_rest(code: Code, stream: Stream, from: Int, count: Int, at: Int) {
  spec whole = read_from(code, stream, from)
  spec rest = read_from(code, stream, at)

  require count >= 0, position_after(code, stream, from, count) == at

  claim count <= whole.symbols.size
    and whole.symbols[count..] == rest.symbols
    and whole.end == rest.end
  claim symbol_after(code, stream, from, count) == whole.symbols.get(count)
  claim if code.word_at(stream, at) is none { whole.symbols.size == count and whole.end == at }

  decreases count

  if count > 0 {
    if position_after(code, stream, from, count - 1) is some(before) {
      reads_rest(code, stream, from, count - 1, before)
    }
  }
}

// Whether a reading that has the symbols `before` at bit `from` has those in `after` at bit `at`.
pub spec fn leads_to(
  code: Code,
  stream: Stream,
  before: [u8],
  from: Int,
  after: [u8],
  at: Int,
) -> Bool {
  at <= stream.bit_count
    and before + read_from(code, stream, from).symbols
      == after + read_from(code, stream, at).symbols
    and read_from(code, stream, from).end == read_from(code, stream, at).end
}

// Whether a stream is the bits of a longer one from bit `start` on, which is at a whole byte.
pub spec fn is_excerpt(excerpt: Stream, whole: Stream, start: Int) -> Bool {
  start >= 0
    and start % 8 == 0
    and start + excerpt.bit_count <= whole.bit_count
    and start / 8 + excerpt.bytes.size <= whole.bytes.size
    and excerpt.bytes == whole.bytes[start / 8..start / 8 + excerpt.bytes.size]
}

proof fn word_is_in_both(word: Word, excerpt: Stream, whole: Stream, start: Int, at: Int) {
  require is_excerpt(excerpt, whole, start), 0 <= at, at + word.length <= excerpt.bit_count
  claim word.is_at(excerpt, at) == word.is_at(whole, start + at)
}

// An excerpt's reading is the whole stream's, until that has a word which runs past the excerpt.
pub proof fn reads_excerpt(code: Code, excerpt: Stream, whole: Stream, start: Int, from: Int) {
  spec found = read_from(code, excerpt, from)

  require is_excerpt(excerpt, whole, start), 0 <= from <= excerpt.bit_count

  claim leads_to(code, whole, [], start + from, found.symbols, start + found.end)
  claim if code.word_at(whole, start + found.end) is some(word) {
    found.end + word.length > excerpt.bit_count
  }

  decreases excerpt.bit_count - from

  if code.word_at(excerpt, from) is some(word) {
    word_is_found(code, whole, start + from, word)
    reads_excerpt(code, excerpt, whole, start, from + word.length)
  } else if code.word_at(whole, start + from) is some(word)
      and from + word.length <= excerpt.bit_count {
    word_is_in_both(word, excerpt, whole, start, from)
  }
}
