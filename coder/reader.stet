// Reads words from a given bit on, several for each lookup. It doesn't know or care whether that
// bit is a true boundary.

import ./code { Code, table_bits }
import ./stream { Stream }

// A burst is as many lookups as one 64-bit load has the bits for.
const lookups_per_burst = 5
const symbols_per_lookup = 8
const burst_bits = 64

// Each lookup stores eight bytes, however few symbols it found. So an output needs this much room
// after its last symbol, and what's left there means nothing.
pub const spare_room = lookups_per_burst * symbols_per_lookup

// A reading of the words that start from bit `at` up to `limit`. The next symbol goes at index `to`
// of the output. The last word may run past the limit.
pub data Lane { at: Size, limit: Size, to: Size }

type LookupBits = u8 where it <= table_bits
type LookupCount = u8 where it <= symbols_per_lookup

// For each value of the next `table_bits` bits, the whole words that they begin with. If they begin
// with a longer word or with none, the entry is all zeros, so a lane that looks it up stays put.
// Three tables are quicker than one of packed entries, which would have to be taken apart.
type Tables {
  symbols: [u64; 1 << table_bits],
  counts: [LookupCount; 1 << table_bits],
  bits: [LookupBits; 1 << table_bits],
}

fn Tables.of(code: Code) -> Tables {
  var tables = Tables {
    symbols: [0; 1 << table_bits],
    counts: [0; 1 << table_bits],
    bits: [0; 1 << table_bits],
  }

  for index in 0..1 << table_bits {
    while tables.counts[index] < symbols_per_lookup {
      used = Int(tables.bits[index])
      word = code.match_window((u64(index) << (64 - table_bits)) <<% used) else break
      if used + word.length > table_bits { break }
      tables.symbols[index] |= u64(word.symbol) << (8 * Int(tables.counts[index]))
      tables.counts[index] += 1
      tables.bits[index] += word.length
    }
  }

  tables
}

// Decodes the words at the top of the window and shifts them out. Returns how many there were.
inline fn Tables.look_up(self, edit window: u64, edit output: [u8], edit to: Int) -> LookupCount {
  index = Int(window >> (64 - table_bits))
  output.store_le64(to, @symbols[index])
  to += @counts[index]
  window = window <<% Int(@bits[index])
  @counts[index]
}

// Loads the bits from `at` on, with a 1 below them. Lookups shift that marker up with the rest, so
// they needn't count the bits that they use.
inline fn marked_window(bytes: [u8], at: Size) -> u64 {
  (bytes.load_be64(at >> 3) | 1) <<% (at & 7)
}

// Returns the position that a window has reached, if it was loaded at `at`.
inline fn position_of(window: u64, at: Size) -> Size { (at & ~7) + window.trailing_zeros() }

pub type Reader { pub readonly code: read Code, pub readonly stream: Stream, tables: Tables }

pub fn Reader.new(code: Code, stream: Stream) -> Reader {
  Reader { code, stream, tables: Tables.of(code) }
}

// Reads a lane up to its limit. Returns false if it gets stuck, and leaves it at the bit where no
// word starts.
pub simd fn Reader.read(self, edit lane: Lane, edit output: [u8]) -> Bool {
  require lane.limit <= @stream.bit_count

  while lane.at < lane.limit {
    var at = lane.at, to: Int = lane.to
    while at + burst_bits <= lane.limit {
      var window = marked_window(@stream.bytes, at), found: LookupCount = 0
      for _ in 0..lookups_per_burst { found = @tables.look_up(edit window, edit output, edit to) }
      at = position_of(window, at)
      if found == 0 { break }
    }

    lane.at = at
    lane.to = to
    if not @read_word(edit lane, edit output) { return false }
  }

  true
}

// Reads one word without the tables, as is needed for a long word or near a limit. Returns false if
// no word starts there.
inline fn Reader.read_word(self, edit lane: Lane, edit output: [u8]) -> Bool {
  word = @code.match_at(@stream, lane.at) else return false
  output[lane.to] = word.symbol
  lane.to += 1
  lane.at += word.length
  true
}
