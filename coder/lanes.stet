// Makes many readings of a stream side by side, one in each lane of a few vectors.
//
// Each loop over the lanes becomes a few vector instructions, but a store only does if it has no
// guard. So after any change, see in `stet asm Lanes.read_words` that its scatters are still there.

import cpu/simd
import cpu/simd512
import ./code { Word }
import ./reader { Lane, Reader, burst_bits }
import ./table {
  Entry, Table, bits_used, first_index, next_index, symbol_bits, symbol_count, symbols,
}

// Each lookup has to wait for the one before it, so it takes this many to keep a core busy.
pub const lane_count = 32

// A run is how far the lanes go before anyone looks at whether one has stalled.
const bursts_per_run = 8
pub const typical_run_bits = 40 * bursts_per_run

// A window has 57 bits, and the word after a streak takes a lookup.
const max_streak = 57 - table.lookup_bits

pub const line_size = 64

// How many bytes ahead of a lane its memory is fetched. There are too many lanes for the processor
// to do that by itself.
const lead = 4 * line_size

// A number for each lane.
type Row = [u64; lane_count]

const zeros: Row = [0; lane_count]

inline fn row_of(value: fn(Int) -> u64) -> Row {
  var row = zeros
  for k in 0..lane_count { row[k] = value(k) }
  row
}

// A set of lanes, with a bit for each.
pub type LaneSet = u32

inline fn lanes_where(test: fn(Int) -> Bool) -> LaneSet {
  var found: LaneSet = 0
  for k in 0..lane_count {
    found |= if test(k) { u32(1) << k } else { 0 }
  }

  found
}

// Lane `k` is item `k` of each field. It goes on until it's at its `stop` or past it, which is a
// burst before its limit.
pub type Lanes { at: Row, to: Row, stop: Row, limit: Row }

// Returns lanes that have nothing to read.
pub fn Lanes.new() -> Lanes { Lanes { at: zeros, to: zeros, stop: zeros, limit: zeros } }

pub fn Lanes.get(self, k: Size) -> Lane {
  Lane { at: Size(@at[k]), limit: Size(@limit[k]), to: Size(@to[k]) }
}

pub fn Lanes.set(edit self, k: Size, lane: Lane) {
  (@at[k], @limit[k], @to[k]) = (u64(lane.at), u64(lane.limit), u64(lane.to))
  @stop[k] = u64(max(lane.limit - burst_bits, 0))
}

pub inline fn Lanes.going(self) -> LaneSet { lanes_where(k => @at[k] < @stop[k]) }

// Reads a run. Returns the lanes that have stalled, as one does at bits that the table has no word
// for. A lane that has stopped still goes through the motions. It reads the stream's first bits and
// stores in the output's last line, which has to be spare.
pub fn Lanes.read_run(edit self, reader: Reader, edit output: [u8]) -> LaneSet {
  bytes = reader.stream.bytes
  match reader.style {
    :pairs => @read_words<1>(reader.table, bytes, edit output)
    :fours => @read_words<2>(reader.table, bytes, edit output)
    :streaks(common) => @read_streaks(reader.table, common, bytes, edit output)
  }
}

// The last bit that a burst can start at, and the last index that it can store at. A lane that's
// past either has stalled.
type Ends { at: u64, to: u64 }

inline fn Ends.of(bytes: [u8], output: [u8]) -> Ends {
  Ends { at: u64(8 * bytes.size - burst_bits), to: u64(output.size - line_size) }
}

inline fn Ends.let_go(self, at: u64, stop: u64, to: u64) -> Bool {
  (at < stop) & (at <= @at) & (to <= @to)
}

// Each burst makes four lookups, and stores their symbols in one part or two.
simd fn Lanes.read_words<stores>(
  edit self,
  table: Table,
  bytes: [u8],
  edit output: [u8],
) -> LaneSet {
  require bytes.size >= 8, output.size >= line_size

  simd.enable_gathers()
  simd512.enable()
  ends = Ends.of(bytes, output)
  stop = @stop
  var at = @at, to = @to, total = zeros
  soon_read = row_of(k => at[k] >> 3)
  soon_written = row_of(k => min(to[k], ends.to))
  for burst in 0..bursts_per_run {
    fetch_ahead(bytes, soon_read, burst)
    for line in 0..stores { fetch_ahead(output[line * line_size..], soon_written, burst) }

    first = row_of(k => if ends.let_go(at[k], stop[k], to[k]) { at[k] >> 3 } else { 0 })
    var windows = windows_at(bytes, first, at)
    a = look_up(table, edit windows)
    b = look_up(table, edit windows)
    front = row_of(k => joined(symbols(a[k]), a[k], symbols(b[k])))
    front_total = row_of(k => a[k] +% b[k])
    c = look_up(table, edit windows)
    d = row_of(k => table.entries[Int(next_index(windows[k], c[k]))])
    back = row_of(k => joined(symbols(c[k]), c[k], symbols(d[k])))
    total = row_of(k => front_total[k] +% c[k] +% d[k])

    place = row_of(k => if ends.let_go(at[k], stop[k], to[k]) { to[k] } else { ends.to })
    if stores == 2 {
      for k in 0..lane_count { output.store_le64(Int(place[k]), front[k]) }
      for k in 0..lane_count {
        output.store_le64(Int(place[k] + symbol_count(front_total[k])), back[k])
      }
    } else {
      whole = row_of(k => joined(front[k], front_total[k], back[k]))
      for k in 0..lane_count { output.store_le64(Int(place[k]), whole[k]) }
    }

    for k in 0..lane_count {
      is_going = ends.let_go(at[k], stop[k], to[k])
      total[k] = if is_going { total[k] } else { 0 }
      at[k] = if is_going { at[k] + bits_used(total[k]) } else { at[k] }
      to[k] = if is_going { to[k] + symbol_count(total[k]) } else { to[k] }
    }
  }

  (@at, @to) = (at, to)
  lanes_where(k => bits_used(total[k]) == 0) & @going()
}

// Each burst passes over a streak of a word that has one bit, and then reads one word more. The
// output has to be full of the common word's symbol already.
simd fn Lanes.read_streaks(
  edit self,
  table: Table,
  common: Word,
  bytes: [u8],
  edit output: [u8],
) -> LaneSet {
  require bytes.size >= 8, output.size >= line_size, common.length == 1

  simd.enable_gathers()
  simd512.enable()
  ends = Ends.of(bytes, output)
  pattern = if common.bits == 0 { u64(0) } else { u64.max_value() }
  padding = u64(common.symbol) * 0x0101_0101_0101_0100
  stop = @stop
  var at = @at, to = @to, entry = zeros
  soon_read = row_of(k => at[k] >> 3)
  for burst in 0..bursts_per_run {
    fetch_ahead(bytes, soon_read, burst)

    first = row_of(k => if ends.let_go(at[k], stop[k], to[k]) { at[k] >> 3 } else { 0 })
    windows = windows_at(bytes, first, at)
    streak = row_of(k => u64(min((windows[k] ^ pattern).leading_zeros(), max_streak)))
    entry = row_of(k => table.entries[Int(first_index(windows[k] <<% Int(streak[k])))])

    place =
      row_of(k => if ends.let_go(at[k], stop[k], to[k]) { to[k] + streak[k] } else { ends.to })
    found = row_of(k => (symbols(entry[k]) & 0xFF) | padding)
    for k in 0..lane_count { output.store_le64(Int(place[k]), found[k]) }
    for k in 0..lane_count {
      is_going = ends.let_go(at[k], stop[k], to[k])
      entry[k] = if is_going { entry[k] } else { 0 }
      at[k] = if is_going { at[k] + streak[k] + bits_used(entry[k]) } else { at[k] }
      to[k] = if is_going { place[k] + symbol_count(entry[k]) } else { to[k] }
    }
  }

  (@at, @to) = (at, to)
  lanes_where(k => bits_used(entry[k]) == 0) & @going()
}

// Fetches ahead of some of the indexes, so that each has its turn once in a run. A core can only
// wait for a few fetches at a time.
inline fn fetch_ahead(bytes: [u8], indexes: [u64], burst: Size) {
  for index in indexes.chunk(burst, lane_count / bursts_per_run) {
    bytes.prefetch(Int(index) + lead)
  }
}

// Returns the bits from each `at` on, which are in the bytes from each `first` on.
inline fn windows_at(bytes: [u8], first: Row, at: Row) -> Row {
  row_of(k => bytes.load_be64(Int(first[k])) <<% Int(at[k] & 7))
}

// Looks up the words at the top of each window, and moves it past them. This and `joined` rotate
// because a vector's shift would need its count masked first. No bit that comes round is ever used.
inline fn look_up(table: Table, edit windows: Row) -> Row {
  entries = row_of(k => table.entries[Int(first_index(windows[k]))])
  for k in 0..lane_count {
    windows[k] = windows[k].rotate_left(Int(bits_used(entries[k])))
  }

  entries
}

// Puts more symbols after those that `entry` has counted.
inline fn joined(earlier: u64, entry: Entry, later: u64) -> u64 {
  earlier | later.rotate_left(Int(symbol_bits(entry)))
}
