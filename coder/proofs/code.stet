part of code

// The windows that a word begins run from `aligned()` to this one.
spec fn Word.last_window(self) -> u64 { @aligned() | (u64.max_value() >> @length) }

proof fn windows_of(word: Word, window: u64) {
  claim word.begins(window) == (word.aligned() <= window <= word.last_window())
  claim word.aligned() <= word.last_window()
}

// No window begins with two of the words, and they're in the order of their windows.
spec fn is_in_order(words: [Word]) -> Bool {
  every j in 0..words.size {
    every i in 0..j { words[i].last_window() < words[j].aligned() }
  }
}

spec fn is_prefix_code(words: [Word]) -> Bool {
  opaque
  is_in_order(words) and has_distinct_symbols(words)
}

spec fn has_distinct_symbols(words: [Word]) -> Bool {
  opaque
  every symbol: u8 { words.count(word => word.symbol == symbol) <= 1 }
}

proof fn symbols_stay_distinct(shuffled: [Word], words: [Word]) {
  require is_permutation(shuffled, words), has_distinct_symbols(words)
  claim has_distinct_symbols(shuffled)
}

proof fn symbols_differ(words: [Word], i: Int, j: Int) {
  require 0 <= i < j < words.size
  require has_distinct_symbols(words)
  claim words[i].symbol != words[j].symbol

  symbol = words[i].symbol
  prove words.count(word => word.symbol == symbol) <= 1
}

proof fn next_is_in_order(words: [Word], i: Int) {
  require 1 <= i < words.size, is_in_order(words[..i])
  require words[i - 1].aligned() <= words[i].aligned(), not words[i - 1].begins(words[i].aligned())
  claim is_in_order(words[..i + 1])

  windows_of(words[i - 1], words[i].aligned())
}

spec fn has_only_words(short_words: [Match?], words: [Word]) -> Bool {
  opaque
  short_words.size == 1 << table_bits and every index in 0..1 << table_bits {
    if short_words[index] is some(found) {
      found.length <= table_bits and any word in words {
        match_of(word) == found and word.begins(u64(index) << (64 - table_bits))
      }
    }
  }
}

// Whether `found` is a word that begins the window, or is none because no word does.
spec fn is_match(words: [Word], window: u64, found: Match?) -> Bool {
  if found is some(known) {
    any word in words { word.begins(window) and match_of(word) == known }
  } else {
    every word in words { not word.begins(window) }
  }
}

internal proof fn only_one_begins(code: Code, a: Word, b: Word, window: u64) {
  require code.words.has(a), code.words.has(b), a.begins(window), b.begins(window)
  claim a == b

  windows_of(a, window)
  windows_of(b, window)
}

internal proof fn words_differ(code: Code, i: Int, j: Int) {
  require 0 <= i < j < code.words.size
  claim code.words[i].symbol != code.words[j].symbol
  claim code.words[i].aligned() != code.words[j].aligned()

  symbols_differ(code.words, i, j)
}

// `Code.of` has no reason to refuse the words of a code.
internal proof fn is_acceptable(code: Code) {
  claim code.words.size <= 256
  claim every symbol: u8 { code.words.count(word => word.symbol == symbol) <= 1 }
  claim every first in code.words {
    every second in code.words { first == second or not first.begins(second.aligned()) }
  } by {
    aligned_begins(second)
    if first.begins(second.aligned()) { only_one_begins(code, first, second, second.aligned()) }
  }

  prove every j in 0..code.words.size {
    every i in 0..j { code.words[i].symbol != code.words[j].symbol }
  } by {
    symbols_differ(code.words, i, j)
  }

  pigeonhole_in_range(code.words, word => Int(word.symbol), 0, 256)
}

// Kraft's inequality: the words' shares of all windows add up to no more than the whole.
internal proof fn shares_fit(code: Code, count: Int) {
  spec shares = code.words[..count].sum(word => 1 << (max_length - word.length))

  require 0 <= count <= code.words.size

  claim shares <= if count == 0 { 0 } else { (Int(code.words[count - 1].last_window()) + 1) / 256 }
  claim shares <= 1 << max_length

  decreases count

  if count > 0 {
    shares_fit(code, count - 1)
    last = code.words[count - 1]
    prove Int(last.last_window()) + 1
      == Int(last.aligned()) + 256 * (1 << (max_length - last.length))
  }
}

internal proof fn word_is_in(code: Code, word: Word, window: u64) {
  require code.words.has(word)
  claim (code.word_in(window) == word) == word.begins(window)

  if word.begins(window) and code.word_in(window) is some(other) {
    only_one_begins(code, word, other, window)
  }
}

// A word that's in a stream is the one that's found there, since no other can be there too.
internal proof fn word_is_found(code: Code, stream: Stream, at: Int, word: Word) {
  require code.words.has(word), word.is_at(stream, at)
  claim code.word_at(stream, at) == word

  if code.word_at(stream, at) is some(other) {
    longer = if other.length > word.length { other } else { word }
    bits.shows_alike(longer.aligned(), word.aligned(), stream.bytes, at, longer.length, word.length)
    bits.shows_alike(
      longer.aligned(),
      other.aligned(),
      stream.bytes,
      at,
      longer.length,
      other.length,
    )
    aligned_begins(word)
    only_one_begins(code, word, other, longer.aligned())
  }
}

internal proof fn aligned_begins(word: Word) { claim word.begins(word.aligned()) }

// A word is in a stream just when it begins a window that shows enough of the stream.
internal proof fn window_has_word(word: Word, stream: Stream, at: Int, window: u64, known: Int) {
  require word.length <= known <= 64, shows(window, stream.bytes, at, known), at >= 0
  claim word.is_at(stream, at) == (word.begins(window) and at + word.length <= stream.bit_count)

  aligned_begins(word)
  bits.shows_alike(window, word.aligned(), stream.bytes, at, known, word.length)
}

proof fn window_finds_word(code: Code, stream: Stream, at: Size, window: u64) {
  require shows(window, stream.bytes, at, 57)
  claim if code.word_at(stream, at) is some(word) { word.begins(window) }
  claim every word in code.words {
    if word.begins(window) {
      code.word_at(stream, at) == if at + word.length <= stream.bit_count { word } else { none }
    }
  } by {
    window_has_word(word, stream, at, window, 57)
    if word.begins(window) and code.word_at(stream, at) is some(other) {
      only_one_begins(code, word, other, window)
    }
  }
}

internal proof fn compact_in_turn(a: [Word], b: [Word], c: [Word]) {
  require is_equally_compact(a, b), is_equally_compact(b, c)
  claim is_equally_compact(a, c)
}
