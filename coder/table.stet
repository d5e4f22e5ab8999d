// A table that decodes several words with one lookup.

import ./code { Code, Word }

// How many bits a lookup is indexed by. Its entries then fit in the first-level cache.
pub const lookup_bits = 12

// A longer word is found in a second table, by this many more of its bits.
pub const extra_bits = 6

const first_size = 1 << lookup_bits
const second_size = 1 << extra_bits

// The first table is followed by the second ones, which share a space of the same size. The first
// of those is always empty.
const empty_second = first_size / second_size
const second_count = 2 * empty_second

// An entry says which whole words some bits begin with. It's one number, so that a vector can load
// one for each lane. From its lowest bit up, it has:
//
//   8 bits    how many bits the words take
//   8 bits    how many bits their symbols take, which is eight for each
//   the rest  the symbols
//
// So the sum of a few entries has their totals in its lowest two bytes. An entry with no words has
// zeros there, so a reading that looks it up stays put. In place of a second symbol, it has the
// number of the second table to try.
pub type Entry = u64

pub inline fn bits_used(entry: Entry) -> u64 { entry & 63 }
pub inline fn symbol_bits(entry: Entry) -> u64 { (entry >> 8) & 63 }
pub inline fn symbol_count(entry: Entry) -> u64 { (entry >> 11) & 31 }
pub inline fn symbols(entry: Entry) -> u64 { entry >> 16 }

fn with_word(entry: Entry, word: Word) -> Entry {
  entry + u64(word.length) + (8 << 8) + (u64(word.symbol) << (16 + Int(symbol_bits(entry))))
}

fn pointing_to(second: Size) -> Entry { u64(second) << 24 }

pub type PerLookup = Int where 1 <= it <= 4

pub type Table { pub readonly entries: [Entry; 2 * first_size] }

pub fn Table.of(code: Code, most_symbols: PerLookup) -> Table {
  var table = Table { entries: [0; 2 * first_size] }
  short_words = code.words.filter(word => word.length <= lookup_bits).sorted_by(word => word.length)
  table.entries[..first_size].fill(pointing_to(empty_second))
  add_words(edit table.entries[..first_size], 0, short_words, most_symbols)
  table.add_long_words(code)
  table
}

// `entries` are all those that begin with the words in `entry`. Adds up to `more` words to each.
fn add_words(edit entries: [Entry], entry: Entry, shortest_first: [Word], more: Size) {
  decreases more

  spare_bits = lookup_bits - Int(bits_used(entry))
  for word in shortest_first {
    if word.length > spare_bits { break }
    edit part = entries.chunk(Int(word.bits), entries.size >> word.length)
    longer = with_word(entry, word)
    part.fill(longer)

    // allow(deep-input): an entry has at most four words.
    if more > 1 { add_words(edit part, longer, shortest_first, more - 1) }
  }
}

// A word that's too long even for a second table, or comes after they've run out, is left out.
fn Table.add_long_words(edit self, code: Code) {
  var second = empty_second
  for word in code.words {
    if not (lookup_bits < word.length <= lookup_bits + extra_bits) { continue }

    // Words that begin alike are next to each other.
    first = first_index(word.aligned())
    if @entries[first] == pointing_to(empty_second) {
      second += 1
      if second == second_count { return }
      @entries[first] = pointing_to(second)
    }

    start = Int(next_index(word.aligned(), @entries[first]))
    @entries[start..start + (1 << (lookup_bits + extra_bits - word.length))].fill(
      with_word(0, word)
    )
  }
}

// Returns the index of the entry for the words at the top of a window.
pub inline fn first_index(window: u64) -> u64 { window >> (64 - lookup_bits) }

// The same, but if the lookup just before this one found no word, it tries a second table.
pub inline fn next_index(window: u64, before: Entry) -> u64 {
  second = (before >> (24 - extra_bits)) & ((second_count - 1) << extra_bits)
  within = (window >> (64 - lookup_bits - extra_bits)) & (second_size - 1)
  if bits_used(before) == 0 { second | within } else { first_index(window) }
}
