// Reads words from a given bit on, several for each lookup. It doesn't know or care whether that
// bit is a true boundary.

import ./code { Code }
import ./stream { Stream }
import ./style { Style }
import ./table { Table, bits_used, first_index, next_index, symbol_count, symbols }

// A burst is as many lookups as one 64-bit load has the bits for. The last may be of a long word.
const lookups_per_burst = 4
pub const burst_bits = 64

// A burst makes up to two stores of eight bytes, however few symbols it found. So an output needs
// this much room after its last symbol, and what's left there means nothing.
pub const spare_room = 16

// A reading of the words that start from bit `at` up to `limit`. The next symbol goes at index `to`
// of the output. The last word may run past the limit.
pub data Lane { at: Size, limit: Size, to: Size }

pub data Reader { code: read Code, stream: Stream, style: Style, table: Table }

pub fn Reader.new(code: Code, stream: Stream, style: Style) -> Reader {
  Reader { code, stream, style, table: Table.of(code, style.per_lookup()) }
}

// Reads a lane up to its limit. Returns false if it gets stuck, and leaves it at the bit where no
// word starts.
pub simd fn Reader.read(self, edit lane: Lane, edit output: [u8]) -> Bool {
  require lane.limit <= @stream.bit_count

  while lane.at < lane.limit {
    while lane.at + burst_bits <= lane.limit and @read_burst(edit lane, edit output) {}
    if not @read_word(edit lane, edit output) { return false }
  }

  true
}

// Returns false if the table has no word for the bits that the lane is at.
inline fn Reader.read_burst(self, edit lane: Lane, edit output: [u8]) -> Bool {
  var window = @stream.bytes.load_be64(lane.at >> 3) <<% (lane.at & 7)
  var entry = u64(0), used = 0
  for lookup in 0..lookups_per_burst {
    is_last = lookup == lookups_per_burst - 1
    entry =
      @table.entries[Int(if is_last { next_index(window, entry) } else { first_index(window) })]
    output.store_le64(lane.to, symbols(entry))
    lane.to += Int(symbol_count(entry))
    window = window <<% Int(bits_used(entry))
    used += Int(bits_used(entry))
  }

  lane.at += used
  used > 0
}

// Reads the word that a lane has stalled at, and any more that are too long for the first table.
// Returns false if it gets stuck.
pub fn Reader.read_long_words(self, edit lane: Lane, edit output: [u8]) -> Bool {
  while lane.at < lane.limit {
    start = lane.at
    if not @read_word(edit lane, edit output) { return false }
    if lane.at - start <= table.lookup_bits { break }
  }

  true
}

// Reads one word without the table, as is needed for a very long word or near a limit. Returns
// false if no word starts there.
inline fn Reader.read_word(self, edit lane: Lane, edit output: [u8]) -> Bool {
  word = @code.match_at(@stream, lane.at) else return false
  output[lane.to] = word.symbol
  lane.to += 1
  lane.at += word.length
  true
}
