// Reads words from a given bit on, several for each lookup. It doesn't know or care whether that
// bit is a true boundary.

import ./code { Code, table_bits }
import ./stream { Stream }

// A burst is as many lookups as one 64-bit load has the bits for.
const lookups_per_burst = 5
const symbols_per_lookup = 8
const burst_bits = 64

// Each lookup stores eight bytes, however few symbols it found. So an output needs this much room
// after its last symbol, and what's left there means nothing.
pub const spare_room = lookups_per_burst * symbols_per_lookup

// Each lookup has to wait for the one before it, so one core has time for this many readings at
// once.
pub const lane_count = 4

// A reading of the words that start from bit `at` up to `limit`. The next symbol goes at index `to`
// of the output. The last word may run past the limit.
pub data Lane { at: Size, limit: Size, to: Size }

type LookupBits = u8 where it <= table_bits
type LookupCount = u8 where it <= symbols_per_lookup

// For each value of the next `table_bits` bits, the whole words that they begin with. If they begin
// with a longer word or with none, the entry is all zeros, so a lane that looks it up stays put.
// Three tables are quicker than one of packed entries, which would have to be taken apart.
type Tables {
  symbols: [u64; 1 << table_bits],
  counts: [LookupCount; 1 << table_bits],
  bits: [LookupBits; 1 << table_bits],
}

fn Tables.of(code: Code) -> Tables {
  var tables = Tables {
    symbols: [0; 1 << table_bits],
    counts: [0; 1 << table_bits],
    bits: [0; 1 << table_bits],
  }

  for index in 0..1 << table_bits {
    while tables.counts[index] < symbols_per_lookup {
      used = Int(tables.bits[index])
      word = code.match_window((u64(index) << (64 - table_bits)) <<% used) else break
      if used + word.length > table_bits { break }
      tables.symbols[index] |= u64(word.symbol) << (8 * Int(tables.counts[index]))
      tables.counts[index] += 1
      tables.bits[index] += word.length
    }
  }

  tables
}

// Decodes the words at the top of the window and shifts them out. Returns how many there were.
inline fn Tables.look_up(self, edit window: u64, edit output: [u8], edit to: Int) -> LookupCount {
  index = Int(window >> (64 - table_bits))
  output.store_le64(to, @symbols[index])
  to += @counts[index]
  window = window <<% Int(@bits[index])
  @counts[index]
}

// Loads the bits from `at` on, with a 1 below them. Lookups shift that marker up with the rest, so
// they needn't count the bits that they use.
inline fn marked_window(bytes: [u8], at: Size) -> u64 {
  (bytes.load_be64(at >> 3) | 1) <<% (at & 7)
}

// Moves a lane past a burst, given what's left of the window that was loaded at its position.
inline fn Lane.advance(edit self, window: u64, to: Size) {
  @at = (@at & ~7) + window.trailing_zeros()
  @to = to
}

pub type Reader { pub readonly code: read Code, pub readonly stream: Stream, tables: Tables }

pub fn Reader.new(code: Code, stream: Stream) -> Reader {
  Reader { code, stream, tables: Tables.of(code) }
}

// Reads a lane up to its limit. Returns false if it gets stuck, and leaves it at the bit where no
// word starts.
pub simd fn Reader.read(self, edit lane: Lane, edit output: [u8]) -> Bool {
  require lane.limit <= @stream.bit_count

  while lane.at < lane.limit {
    while lane.at + burst_bits <= lane.limit {
      var window = marked_window(@stream.bytes, lane.at), to: Int = lane.to
      var found: LookupCount = 0
      for _ in 0..lookups_per_burst { found = @tables.look_up(edit window, edit output, edit to) }
      lane.advance(window, to)
      if found == 0 { break }
    }

    if not @read_word(edit lane, edit output) { return false }
  }

  true
}

// Reads the lanes side by side until one of them nears its limit, and then returns none. If a lane
// gets stuck first, it returns which. The lanes' parts of the output mustn't overlap.
pub simd fn Reader.read_together(self, edit lanes: [Lane; lane_count], edit output: [u8]) -> Size? {
  require every lane in lanes { lane.limit <= @stream.bit_count }

  bytes = @stream.bytes
  last_to = output.size - spare_room

  // The lanes are written out, since the compiler would keep an array of them in memory.
  while lanes.all(lane => lane.at + burst_bits <= lane.limit) {
    var to0: Int = lanes[0].to, to1: Int = lanes[1].to
    var to2: Int = lanes[2].to, to3: Int = lanes[3].to
    if to0 > last_to or to1 > last_to or to2 > last_to or to3 > last_to {
      panic("each lane has spare room")
    }

    var window0 = marked_window(bytes, lanes[0].at), window1 = marked_window(bytes, lanes[1].at)
    var window2 = marked_window(bytes, lanes[2].at), window3 = marked_window(bytes, lanes[3].at)
    var found: [LookupCount; lane_count] = [0; lane_count]
    for _ in 0..lookups_per_burst {
      found[0] = @tables.look_up(edit window0, edit output, edit to0)
      found[1] = @tables.look_up(edit window1, edit output, edit to1)
      found[2] = @tables.look_up(edit window2, edit output, edit to2)
      found[3] = @tables.look_up(edit window3, edit output, edit to3)
    }

    lanes[0].advance(window0, to0)
    lanes[1].advance(window1, to1)
    lanes[2].advance(window2, to2)
    lanes[3].advance(window3, to3)
    if found[0] == 0 and not @read_word(edit lanes[0], edit output) { return 0 }
    if found[1] == 0 and not @read_word(edit lanes[1], edit output) { return 1 }
    if found[2] == 0 and not @read_word(edit lanes[2], edit output) { return 2 }
    if found[3] == 0 and not @read_word(edit lanes[3], edit output) { return 3 }
  }

  none
}

// Reads one word without the tables, as is needed for a long word or near a limit. Returns false if
// no word starts there.
inline fn Reader.read_word(self, edit lane: Lane, edit output: [u8]) -> Bool {
  word = @code.match_at(@stream, lane.at) else return false
  output[lane.to] = word.symbol
  lane.to += 1
  lane.at += word.length
  true
}
