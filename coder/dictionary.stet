// Finds a word of any length, for when the table doesn't have it. The search has no branches and
// always takes the same steps, so many can be made side by side. code.stet says when it's used.

import ./code { Code, Word, word_is_in }
import ./table { Entry, bits_used, symbol_count, symbols, with_word }

const size = 256

// A search looks at the first word of every page, and then halves one page this many times.
const halvings = 4
const page_size = 1 << halvings

spec fn stands_for(entry: Entry, word: Word) -> Bool {
  bits_used(entry) == word.length and symbol_count(entry) == 1 and symbols(entry) == word.symbol
}

// Whether this is no word, or else the one at the top of the window.
pub spec fn is_found_in(found: Entry, code: Code, window: u64) -> Bool {
  opaque
  found == 0 or (code.word_in(window) is some(word) and stands_for(found, word))
}

// A code's words in order, and the first window that each begins. The last word fills any places
// that are left.
pub type Dictionary { words: [Entry; size], first_windows: [u64; size] }

pub spec fn Dictionary.is_for(self, code: Code) -> Bool {
  opaque
  every place in 0..size { @has_word_of(code, place) }
}

spec fn Dictionary.has_word_of(self, code: Code, place: Int) -> Bool {
  0 <= place < size
    and if code.words.get(min(place, code.words.size - 1)) is some(word) {
      stands_for(@words[place], word) and @first_windows[place] == word.aligned()
    } else {
      @words[place] == 0
    }
}

pub fn Dictionary.of(code: Code) -> Dictionary {
  claim result.is_for(code)

  var dictionary = Dictionary { words: [0; size], first_windows: [0; size] }
  if code.words.is_empty() { return dictionary }
  for place in 0..size {
    word = code.words[min(place, code.words.size - 1)]
    dictionary.words[place] = with_word(0, word)
    dictionary.first_windows[place] = word.aligned()
  }

  dictionary
}

// Returns an entry for the word at the top of each window, or 0 if there's none. The searches take
// each step together, since a step has to wait for the one before. One whole search after another
// is over twice as slow.
pub inline fn Dictionary.search<n>(self, windows: [u64; n], code: ProofOnly<Code>) -> [Entry; n] {
  proved require @is_for(code)
  claim every k in 0..n { is_found_in(result[k], code, windows[k]) }

  var places: [u64; n] = [0; n]
  for page in 1..size / page_size {
    start = page * page_size
    for k in 0..n {
      places[k] = if @first_windows[start] <= windows[k] { u64(start) } else { places[k] }
    }
  }

  for step in reverse 0..halvings {
    for k in 0..n {
      later = places[k] | (u64(1) << step)
      places[k] = if @first_windows[Int(later % size)] <= windows[k] { later } else { places[k] }
    }
  }

  var found: [Entry; n] = [0; n]
  for k in 0..n {
    invariant every j in 0..k { is_found_in(found[j], code, windows[j]) }

    found[k] = @check(Int(places[k] % size), windows[k], code)
  }

  found
}

// Returns the word at this place, if it begins the window.
inline fn Dictionary.check(self, place: Int, window: u64, code: ProofOnly<Code>) -> Entry {
  require 0 <= place < size
  proved require @is_for(code)
  claim is_found_in(result, code, window)

  proof {
    if code.words.get(min(place, code.words.size - 1)) is some(word) {
      begins_if_alike(word, window)
      word_is_in(code, word, window)
    }
  }

  same_bits = u64((window ^ @first_windows[place]).leading_zeros())
  found = @words[place]
  if same_bits >= bits_used(found) { found } else { 0 }
}

proof fn begins_if_alike(word: Word, window: u64) {
  claim if (window ^ word.aligned()).leading_zeros() >= word.length { word.begins(window) }

  if (window ^ word.aligned()).leading_zeros() >= word.length {
    prove (window ^ word.aligned()) >> (64 - word.length) == 0
  }
}
