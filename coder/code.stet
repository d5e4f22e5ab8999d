// A prefix code for bytes: a set of words, none of which begins with another.
//
// There are four ways to find the word at a stream's next bits. Two come with each code, and give a
// `Match`. They take one word at a time, through `match_at` and `match_window`, so they're for
// seams, the ends of pieces, very short streams and measuring recovery.
//
//   Code.short_words  One lookup, for a word of up to 11 bits. It's small enough to fill for each
//                     of the hundreds of codes that `build` tries.
//   Code.search       A binary search of the words, for when that lookup finds nothing. It needs
//                     nothing built, but its branches make it the slowest.
//
// The other two are built for each stream, by its `Reader`, and give an `Entry`. That's one number
// that can hold several words, so that a vector can load one for each lane.
//
//   Table             Up to four words for one lookup of 12 bits, or one word of up to 18 bits for
//                     a second. Nearly all of a stream is read by this.
//   Dictionary        A search with no branches, for a word of any length. All the lanes make it
//                     together when more than a few have stalled at words that the table lacks.
//                     Fewer than that are quicker to read one at a time, by `match_at`.

part proofs/code

import ./bits { shows }
import ./stream { Stream }

// A 64-bit load holds 57 bits from any position, and the encoder adds a word to the seven bits
// that may be left over from the last.
pub const max_length = 56

// A word of up to this many bits is found with one lookup, and a longer one by a search.
const table_bits = 11

pub type Length = Int where 1 <= it <= max_length

// The word for `symbol` is the low `length` bits of `bits`, written from the highest down.
pub data Word { symbol: u8, bits: u64, length: Length } where bits >> length == 0

// Why some numbers aren't a word. Each case has the symbol that they were for.
pub type BadWord =
  | not_a_byte(i128)
  | bad_length(u8)  // It isn't from 1 to `max_length`.
  | bad_bits(u8)    // They don't fit in the length.

pub BadWord is Shown {
  fn text(self) -> Text {
    match self {
      :not_a_byte(symbol) => "symbol {symbol} isn't a byte"
      :bad_length(symbol) => "the length of symbol {symbol}'s word isn't from 1 to {max_length}"
      :bad_bits(symbol) => "the bits of symbol {symbol}'s word don't fit in its length"
    }
  }
}

// Makes a word from numbers that may be damaged. Any type of integer can be passed as it is.
pub fn Word.of(symbol: i128, bits: i128, length: i128) -> Word fails BadWord {
  claim if not (0 <= symbol <= 255) {
    fails :not_a_byte(named) and named == symbol
  } else if not (1 <= length <= 56) {
    fails :bad_length(named) and named == symbol
  } else if not (0 <= bits < 1 << Int(length)) {
    fails :bad_bits(named) and named == symbol
  } else {
    succeeds and result.symbol == symbol and result.bits == bits and result.length == length
  }

  claim never panics

  byte = u8.of(symbol) else fail :not_a_byte(symbol)
  word_length = Length.of(length) else fail :bad_length(byte)
  word_bits = u64.of(bits) else fail :bad_bits(byte)
  if word_bits >> word_length != 0 { fail :bad_bits(byte) }
  Word { symbol: byte, bits: word_bits, length: word_length }
}

// Returns the word's bits at the top of a u64, where they'd be in a window.
internal fn Word.aligned(self) -> u64 { @bits <<% (64 - @length) }

internal fn Word.begins(self, window: u64) -> Bool { window >> (64 - @length) == @bits }

// Whether the stream has this word, whole, from bit `at` on.
internal spec fn Word.is_at(self, stream: Stream, at: Int) -> Bool {
  0 <= at and at + @length <= stream.bit_count and shows(@aligned(), stream.bytes, at, @length)
}

// Whether each word in `a` has one in `b` for the same symbol and of the same length.
internal spec fn has_lengths_from(a: [Word], b: [Word]) -> Bool {
  every word in a {
    any other in b { other.symbol == word.symbol and other.length == word.length }
  }
}

// Whether two codes have words for the same symbols, and give each symbol the same number of bits.
pub spec fn is_equally_compact(a: [Word], b: [Word]) -> Bool {
  opaque
  has_lengths_from(a, b) and has_lengths_from(b, a)
}

pub type BadCode = repeated(u8) | ambiguous(u8, u8)

pub BadCode is Shown {
  fn text(self) -> Text {
    match self {
      :repeated(symbol) => "symbol {symbol} has two words"
      :ambiguous(a, b) => "one of the words for symbols {a} and {b} begins with the other"
    }
  }
}

// A word that was found in a stream. It leaves out the bits, which keeps `short_words` small.
internal data Match { symbol: u8, length: u8 where 1 <= it <= max_length }

pub type Code {
  // These are in the order of their bits, as in a dictionary.
  pub readonly words: List<Word>,
  // For each value of a window's first `table_bits` bits, the word that they begin with, if any.
  short_words: [Match?; 1 << table_bits],
}
  claim is_prefix_code(@words)
  claim has_only_words(@short_words, @words)

pub Code is Equal

// The word that starts at bit `at` of a stream, if any does.
internal spec fn Code.word_at(self, stream: Stream, at: Int) -> Word? {
  opaque

  claim if result is some(word) { @words.has(word) and word.is_at(stream, at) }

  @words.first_where(word => word.is_at(stream, at))
}

// The word that a window begins with, if any.
internal spec fn Code.word_in(self, window: u64) -> Word? {
  opaque

  claim if result is some(word) { @words.has(word) and word.begins(window) }

  @words.first_where(word => word.begins(window))
}

// Makes a code from any words that can be told apart. They needn't cover every symbol, or every
// run of bits.
pub fn Code.of(words: [Word]) -> Code fails BadCode {
  claim if succeeds { is_permutation(result.words, words) }

  // Words are only refused for the reason that's given.
  claim if fails :repeated(symbol) { words.count(word => word.symbol == symbol) >= 2 }
  claim if fails :ambiguous(a, b) {
    a != b and any first in words {
      any second in words {
        first.symbol == a and second.symbol == b and first.begins(second.aligned())
      }
    }
  }

  var is_used = [false; 256]
  for done, word in words {
    invariant every symbol: u8 {
      words[..done].count(other => other.symbol == symbol) == Int(is_used[symbol])
    }

    if is_used[word.symbol] { fail :repeated(word.symbol) }
    is_used[word.symbol] = true
  }

  // In this order, a word that begins any other begins the next one.
  sorted = words.sorted_by(word => (word.aligned(), word.length))
  proof symbols_stay_distinct(sorted, words)
  for i in 1..sorted.size {
    if sorted[i - 1].begins(sorted[i].aligned()) {
      proof symbols_differ(sorted, i - 1, i)
      fail :ambiguous(sorted[i - 1].symbol, sorted[i].symbol)
    }

    proof next_is_in_order(sorted, i)
  }

  var short_words: [Match?; 1 << table_bits] = [none; 1 << table_bits]
  for word in sorted {
    if word.length > table_bits { continue }
    first = Int(word.aligned() >> (64 - table_bits))
    short_words[first..first + (1 << (table_bits - word.length))].fill(match_of(word))
  }

  Code { words: sorted, short_words }
}

// Returns the greatest common divisor of the words' lengths. Every true boundary is at a multiple
// of it, so a guess that started anywhere else could never fall into step.
internal fn Code.stride(self) -> Length {
  var divisor = 0
  for word in @words { divisor = divisor.gcd(word.length) }
  if @words.is_empty() { 1 } else { divisor }
}

// A code with no words gives 1.
internal fn Code.shortest_length(self) -> Length {
  claim every word in @words { result <= word.length }

  @words.min_by(word => word.length)?.length else 1
}

// Returns the most symbols that can start within a run of this many bits.
internal fn Code.most_symbols(self, bit_count: Size) -> Size {
  claim result <= bit_count and (@words.is_empty() or result * @shortest_length() >= bit_count)

  shortest = @words.min_by(word => word.length) else return 0
  bit_count.ceil_div(shortest.length)
}

fn match_of(word: Word) -> Match { Match { symbol: word.symbol, length: u8(word.length) } }

// Returns the word at the top of a window, or none if the window doesn't begin with one.
internal inline fn Code.match_window(self, window: u64) -> Match? {
  claim is_match(@words, window, result)

  @short_words[window >> (64 - table_bits)] else @search(window)
}

fn Code.search(self, window: u64) -> Match? {
  claim is_match(@words, window, result)

  prove every word in @words {
    word.begins(window) == (word.aligned() <= window <= word.last_window())
  } by {
    windows_of(word, window)
  }

  proof unfold is_prefix_code(@words)
  word = try @words.get(@words.partition_point(word => word.aligned() <= window) - 1)
  if word.begins(window) { match_of(word) } else { none }
}

// Returns the word that starts at bit `at`, or none if no word does or the stream ends inside it.
internal inline fn Code.match_at(self, stream: Stream, at: Size) -> Match? {
  claim result == if @word_at(stream, at) is some(word) { match_of(word) } else { none }

  if at >= stream.bit_count { return none }
  proof window_finds_word(self, stream, at, stream.window(at))
  found = try @match_window(stream.window(at))
  if at + found.length <= stream.bit_count { found } else { none }
}
