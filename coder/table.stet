// A table that decodes several words with one lookup. code.stet says when it's used.

part proofs/table

import ./bits { byte_in, shift_shows_rest, shows }
import ./code { Code, Word, window_has_word, word_is_found, word_is_in }
import ./reading { reads_packed }
import ./stream { Stream }

// How many bits a lookup is indexed by. Its entries then fit in the first-level cache.
pub const lookup_bits = 12

// A longer word is found in a second table, by this many more of its bits.
pub const extra_bits = 6

const first_size = 1 << lookup_bits
const second_size = 1 << extra_bits

// The first table is followed by the second ones, which share a space of the same size. The first
// of those is always empty.
const empty_second = first_size / second_size
const second_count = 2 * empty_second

// An entry says which whole words some bits begin with. It's one number, so that a vector can load
// one for each lane. From its lowest bit up, it has:
//
//   8 bits    how many bits the words take
//   8 bits    how many bits their symbols take, which is eight for each
//   the rest  the symbols
//
// So the sum of a few entries has their totals in its lowest two bytes. An entry with no words has
// zeros there, so a reading that looks it up stays put. In place of a second symbol, it has the
// number of the second table to try.
pub type Entry = u64

pub inline fn bits_used(entry: Entry) -> u64 { entry & 63 }
pub inline fn symbol_bits(entry: Entry) -> u64 { (entry >> 8) & 63 }
pub inline fn symbol_count(entry: Entry) -> u64 { (entry >> 11) & 31 }
pub inline fn symbols(entry: Entry) -> u64 { entry >> 16 }

// Whether a number is laid out as an entry, and keeps within these bounds.
pub spec fn is_entry(entry: Entry, most_symbols: Int, most_bits: Int) -> Bool {
  entry & 0xFF == bits_used(entry)
    and (entry >> 8) & 0xFF == 8 * symbol_count(entry)
    and bits_used(entry) <= most_bits
    and symbol_count(entry) <= min(most_symbols, 4)
    and (bits_used(entry) == 0) == (symbol_count(entry) == 0)
    and if symbol_count(entry) == 0 {
      symbols(entry) & ~u64(0xFF00) == 0
    } else {
      symbols(entry) >> Int(symbol_bits(entry)) == 0
    }
}

// Whether an entry's words are those that a plain reading finds from bit `at` on.
pub spec fn is_entry_at(entry: Entry, code: Code, stream: Stream, at: Int) -> Bool {
  reads_packed(
    code,
    stream,
    at,
    symbols(entry),
    Int(symbol_count(entry)),
    at + Int(bits_used(entry)),
  )
}

pub fn with_word(entry: Entry, word: Word) -> Entry {
  claim result == appended(entry, word)

  entry + u64(word.length) + (8 << 8) + (u64(word.symbol) << (16 + Int(symbol_bits(entry))))
}

fn pointing_to(second: Size) -> Entry { u64(second) << 24 }

pub type PerLookup = Int where 1 <= it <= 4

pub type Table { pub readonly entries: [Entry; 2 * first_size] }

// Whether each entry of the first table has just the words that its bits begin with, and the second
// tables have no wrong ones.
pub spec fn Table.is_for(self, code: Code, most_symbols: Int) -> Bool {
  opaque
  has_short_words(@entries, code, most_symbols) and has_no_wrong_word(@entries, code)
}

pub fn Table.of(code: Code, most_symbols: PerLookup) -> Table {
  claim result.is_for(code, most_symbols)

  var table = Table { entries: [0; 2 * first_size] }
  short_words = code.words.filter(word => word.length <= lookup_bits).sorted_by(word => word.length)
  table.entries[..first_size].fill(pointing_to(empty_second))
  add_words(edit table.entries[..first_size], 0, short_words, most_symbols, proof_only(code))
  proof starts_linked(table.entries, table.entries[..first_size], code, most_symbols)
  table.add_long_words(code, proof_only(most_symbols))
  table
}

// `entries` are all those that begin with the words in `entry`. Adds up to `more` words to each.
fn add_words(
  edit entries: [Entry],
  entry: Entry,
  shortest_first: [Word],
  more: Size,
  code: ProofOnly<Code>,
) {
  proved require more >= 1, entry == 0 or bits_used(entry) > 0
  proved require is_entry(entry, 4 - more, lookup_bits), entries.size == size_after(entry)
  proved require are_short_words(shortest_first, code)
  claim every window: u64 {
    entries[place_of(window, entry)]
      == filled(code, entry, window, more, (old entries)[place_of(window, entry)])
  }

  decreases more

  spare_bits = lookup_bits - Int(bits_used(entry))
  for done, word in shortest_first {
    invariant has_added(entries, old entries, code, entry, more, shortest_first[..done])

    if word.length > spare_bits { break }
    spec before = entries
    proof {
      append_adds(entry, word, 4 - more)
      part_fits(entry, word)
    }

    edit part = entries.chunk(Int(word.bits), entries.size >> word.length)
    longer = with_word(entry, word)
    part.fill(longer)

    // allow(deep-input): an entry has at most four words.
    if more > 1 { add_words(edit part, longer, shortest_first, more - 1, code) }
    prove every window: u64 {
      part[place_of(window, longer)] == extended(code, longer, window, more - 1)
    } by {
      unfold extended(code, longer, window, more - 1)
    }

    spec new_part = part
    proof adds_a_word(
      entries,
      before,
      old entries,
      new_part,
      code,
      entry,
      more,
      shortest_first[..done],
      word,
    )
  }
}

// A word that's too long even for a second table, or comes after they've run out, is left out.
fn Table.add_long_words(edit self, code: Code, most_symbols: ProofOnly<Int>) {
  proved require has_short_words(@entries, code, most_symbols), is_linked(@entries, empty_second)
  claim @is_for(code, most_symbols)

  var second = empty_second
  proof starts_with_no_wrong_word(@entries, code)
  for word in code.words {
    invariant empty_second <= second < second_count and is_linked(@entries, second)
    invariant has_short_words(@entries, code, most_symbols) and has_no_wrong_word(@entries, code)

    if not (lookup_bits < word.length <= lookup_bits + extra_bits) { continue }

    // Words that begin alike are next to each other.
    first = first_index(word.aligned())
    proof long_word_has_a_link(@entries, code, most_symbols, second, word)
    if @entries[first] == pointing_to(empty_second) {
      spec unlinked = @entries
      second += 1
      if second == second_count { return }
      @entries[first] = pointing_to(second)
      proof adds_a_link(@entries, unlinked, code, most_symbols, second, Int(first))
    }

    spec before = @entries
    start = Int(next_index(word.aligned(), @entries[first]))
    @entries[start..start + (1 << (lookup_bits + extra_bits - word.length))].fill(
      with_word(0, word)
    )
    proof adds_a_long_word(@entries, before, code, most_symbols, second, word)
  }
}

// Returns the index of the entry for the words at the top of a window.
pub inline fn first_index(window: u64) -> u64 { window >> (64 - lookup_bits) }

// The same, but if the lookup just before this one found no word, it tries a second table.
pub inline fn next_index(window: u64, before: Entry) -> u64 {
  second = (before >> (24 - extra_bits)) & ((second_count - 1) << extra_bits)
  within = (window >> (64 - lookup_bits - extra_bits)) & (second_size - 1)
  if bits_used(before) == 0 { second | within } else { first_index(window) }
}

// The first table gives the words that a plain reading would find, and misses no short one.
pub proof fn first_lookup(
  table: Table,
  code: Code,
  most_symbols: Int,
  stream: Stream,
  at: Int,
  window: u64,
) {
  spec entry = table.entries[Int(first_index(window))]

  require table.is_for(code, most_symbols), 1 <= most_symbols <= 4
  require 0 <= at <= stream.bit_count - lookup_bits, shows(window, stream.bytes, at, lookup_bits)

  claim is_entry(entry, most_symbols, lookup_bits) and is_entry_at(entry, code, stream, at)
  claim if code.word_at(stream, at) is some(word) and word.length <= lookup_bits {
    bits_used(entry) > 0
  }

  prove has_words_for(table.entries, code, most_symbols, window)
  extended_is_read(code, stream, at, 0, window, most_symbols, 0)
  if code.word_at(stream, at) is some(word) and word.length <= lookup_bits {
    window_has_word(word, stream, at, window, lookup_bits)
    word_is_in(code, word, window)
    first_entry_is_right(code, window, most_symbols)
  }
}

// Where the first table has no word, a second one gives the next word or none.
pub proof fn second_lookup(
  table: Table,
  code: Code,
  most_symbols: Int,
  stream: Stream,
  at: Int,
  window: u64,
) {
  spec before = table.entries[Int(first_index(window))]
  spec entry = table.entries[Int(next_index(window, before))]
  spec most_bits = lookup_bits + extra_bits

  require table.is_for(code, most_symbols), bits_used(before) == 0
  require 0 <= at <= stream.bit_count - most_bits, shows(window, stream.bytes, at, most_bits)

  claim is_entry(entry, 1, most_bits) and is_entry_at(entry, code, stream, at)

  prove is_no_wrong_word(entry, code, window)
  if entry != 0 and code.word_in(window) is some(word) {
    append_is_read(code, stream, at, 0, window, most_bits, word, 0)
  }
}
