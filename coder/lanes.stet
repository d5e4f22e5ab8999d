// Makes many readings of a stream side by side, one in each lane of a few vectors.
//
// Each loop over the lanes becomes a few vector instructions, but a store only does if it has no
// guard. So after any change, see in `stet asm Lanes.read_run` that its scatters are still there.

import cpu/simd
import cpu/simd512
import ./code { Word }
import ./reader { Lane, burst_bits }
import ./table {
  Entry, Table, bits_used, first_index, next_index, symbol_bits, symbol_count, symbols,
}

// Each lookup has to wait for the one before it, so it takes this many to keep a core busy.
pub const lane_count = 32

// A run is how far the lanes go before anyone looks at whether one has stalled.
const bursts_per_run = 8
pub const typical_run_bits = 40 * bursts_per_run

pub const line_size = 64

// How many bytes ahead of a lane its input and output are fetched. There are too many lanes for the
// processor to do that by itself.
const lead = 4 * line_size

// Each lane's turn comes once in a run, since a core can only wait for a few fetches at a time.
const fetches_per_burst = lane_count / bursts_per_run

// A window has 57 bits, and the word after a streak takes a lookup.
const max_streak = 57 - table.lookup_bits

type Row = [u64; lane_count]

// A set of lanes, with a bit for each.
pub type LaneSet = u32

// Lane `k` is item `k` of each field. It goes on until it's at its `stop` or past it, which is a
// burst before its limit.
pub type Lanes { at: Row, to: Row, stop: Row, limit: [Size; lane_count] }

// Returns lanes that have nothing to read.
pub fn Lanes.new() -> Lanes {
  Lanes { at: [0; lane_count], to: [0; lane_count], stop: [0; lane_count], limit: [0; lane_count] }
}

pub fn Lanes.get(self, k: Size) -> Lane {
  Lane { at: Size(@at[k]), limit: @limit[k], to: Size(@to[k]) }
}

pub fn Lanes.set(edit self, k: Size, lane: Lane) {
  (@at[k], @limit[k], @to[k]) = (u64(lane.at), lane.limit, u64(lane.to))
  @stop[k] = u64(max(lane.limit - burst_bits, 0))
}

pub inline fn Lanes.going(self) -> LaneSet {
  var going: LaneSet = 0
  for k in 0..lane_count {
    going |= if @at[k] < @stop[k] { u32(1) << k } else { 0 }
  }

  going
}

// The last bit that a burst can start at, and the last index that it can store at.
type Ends { at: u64, to: u64 }

inline fn Ends.let_go(self, at: u64, stop: u64, to: u64) -> Bool {
  (at < stop) & (at <= @at) & (to <= @to)
}

// Reads a run, and stores symbols after every `per_store` lookups. Returns the lanes that have
// stalled, as one does at bits that the table has no word for. The output's last line has to be
// spare, since a lane that has stopped still goes through the motions, and stores there.
pub simd fn Lanes.read_run<per_store>(
  edit self,
  table: Table,
  bytes: [u8],
  edit output: [u8],
) -> LaneSet {
  require bytes.size >= 8, output.size >= line_size

  simd.enable_gathers()
  simd512.enable()
  ends = Ends { at: u64(8 * bytes.size - burst_bits), to: u64(output.size - line_size) }
  stop = @stop
  var at = @at, to = @to, total: Row = [0; lane_count]
  var soon_read = [0; lane_count], soon_written = [0; lane_count]
  for k in 0..lane_count { soon_read[k] = Int(at[k] >> 3) + lead }
  for k in 0..lane_count { soon_written[k] = Int(min(to[k], ends.to)) + lead }
  for burst in 0..bursts_per_run {
    for index in soon_read[..].chunk(burst, fetches_per_burst) { bytes.prefetch(index) }
    for index in soon_written[..].chunk(burst, fetches_per_burst) {
      output.prefetch(index)
      if per_store == 2 { output.prefetch(index + line_size) }
    }

    var first: Row = [0; lane_count], window: Row = [0; lane_count]
    for k in 0..lane_count {
      first[k] = if ends.let_go(at[k], stop[k], to[k]) { at[k] >> 3 } else { 0 }
    }

    for k in 0..lane_count {
      window[k] = bytes.load_be64(Int(first[k])) <<% Int(at[k] & 7)
    }

    var a: Row = [0; lane_count], b: Row = [0; lane_count]
    var front: Row = [0; lane_count], front_total: Row = [0; lane_count]
    for k in 0..lane_count { a[k] = look_up(table, edit window[k]) }
    for k in 0..lane_count { b[k] = look_up(table, edit window[k]) }
    for k in 0..lane_count {
      front[k] = joined(symbols(a[k]), a[k], symbols(b[k]))
      front_total[k] = a[k] +% b[k]
    }

    var back: Row = [0; lane_count]
    for k in 0..lane_count { a[k] = look_up(table, edit window[k]) }
    for k in 0..lane_count { b[k] = table.entries[Int(next_index(window[k], a[k]))] }
    for k in 0..lane_count {
      back[k] = joined(symbols(a[k]), a[k], symbols(b[k]))
      total[k] = front_total[k] +% a[k] +% b[k]
    }

    var place: Row = [0; lane_count]
    for k in 0..lane_count {
      place[k] = if ends.let_go(at[k], stop[k], to[k]) { to[k] } else { ends.to }
    }

    if per_store == 2 {
      for k in 0..lane_count { output.store_le64(Int(place[k]), front[k]) }
      for k in 0..lane_count {
        output.store_le64(Int(place[k] + symbol_count(front_total[k])), back[k])
      }
    } else {
      for k in 0..lane_count { front[k] = joined(front[k], front_total[k], back[k]) }
      for k in 0..lane_count { output.store_le64(Int(place[k]), front[k]) }
    }

    for k in 0..lane_count {
      is_going = ends.let_go(at[k], stop[k], to[k])
      total[k] = if is_going { total[k] } else { 0 }
      at[k] = if is_going { at[k] + bits_used(total[k]) } else { at[k] }
      to[k] = if is_going { to[k] + symbol_count(total[k]) } else { to[k] }
    }
  }

  (@at, @to) = (at, to)
  var stalled: LaneSet = 0
  for k in 0..lane_count {
    stalled |= if bits_used(total[k]) == 0 { u32(1) << k } else { 0 }
  }

  stalled & @going()
}

// Like `read_run`, but each burst passes over a streak of a word that has one bit, and then reads
// one word more. The output has to be full of that word's symbol already.
pub simd fn Lanes.read_streaks(
  edit self,
  table: Table,
  common: Word,
  bytes: [u8],
  edit output: [u8],
) -> LaneSet {
  require bytes.size >= 8, output.size >= line_size, common.length == 1

  simd.enable_gathers()
  simd512.enable()
  ends = Ends { at: u64(8 * bytes.size - burst_bits), to: u64(output.size - line_size) }
  common_bits = if common.bits == 0 { u64(0) } else { u64.max_value() }
  padding = u64(common.symbol) * 0x0101_0101_0101_0100
  stop = @stop
  var at = @at, to = @to, entry: Row = [0; lane_count]
  var soon_read = [0; lane_count]
  for k in 0..lane_count { soon_read[k] = Int(at[k] >> 3) + lead }
  for burst in 0..bursts_per_run {
    for index in soon_read[..].chunk(burst, fetches_per_burst) { bytes.prefetch(index) }

    var first: Row = [0; lane_count], window: Row = [0; lane_count], streak: Row = [0; lane_count]
    for k in 0..lane_count {
      first[k] = if ends.let_go(at[k], stop[k], to[k]) { at[k] >> 3 } else { 0 }
    }

    for k in 0..lane_count {
      window[k] = bytes.load_be64(Int(first[k])) <<% Int(at[k] & 7)
    }

    for k in 0..lane_count {
      streak[k] = u64(min((window[k] ^ common_bits).leading_zeros(), max_streak))
    }

    for k in 0..lane_count {
      entry[k] = table.entries[Int(first_index(window[k] <<% Int(streak[k])))]
    }

    var place: Row = [0; lane_count], found: Row = [0; lane_count]
    for k in 0..lane_count {
      place[k] = if ends.let_go(at[k], stop[k], to[k]) { to[k] + streak[k] } else { ends.to }
    }

    for k in 0..lane_count { found[k] = (symbols(entry[k]) & 0xFF) | padding }
    for k in 0..lane_count { output.store_le64(Int(place[k]), found[k]) }
    for k in 0..lane_count {
      is_going = ends.let_go(at[k], stop[k], to[k])
      at[k] = if is_going { at[k] + streak[k] + bits_used(entry[k]) } else { at[k] }
      to[k] = if is_going { place[k] + symbol_count(entry[k]) } else { to[k] }
    }
  }

  (@at, @to) = (at, to)
  var stalled: LaneSet = 0
  for k in 0..lane_count {
    stalled |= if bits_used(entry[k]) == 0 { u32(1) << k } else { 0 }
  }

  stalled & @going()
}

// This and `joined` rotate because a vector's shift would need its count masked first. No bit that
// comes round is ever used.
inline fn look_up(table: Table, edit window: u64) -> Entry {
  entry = table.entries[Int(first_index(window))]
  window = window.rotate_left(Int(bits_used(entry)))
  entry
}

// Puts more symbols after those that `entry` has counted.
inline fn joined(earlier: u64, entry: Entry, later: u64) -> u64 {
  earlier | later.rotate_left(Int(symbol_bits(entry)))
}
