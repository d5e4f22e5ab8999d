// Reads words from a given bit on, several for each lookup. It doesn't know or care whether that
// bit is a true boundary.

import ./bits { load_shows, shift_shows_rest, shows }
import ./code { Code, Length }
import ./course { Course, advances, advances_by_store }
import ./dictionary { Dictionary }
import ./reading { reads_nothing }
import ./stream { Stream }
import ./style { Style }
import ./table {
  Table, bits_used, first_index, first_lookup, next_index, second_lookup, symbol_count, symbols,
}

// A burst is as many lookups as one 64-bit load has the bits for. The last may be of a long word.
const lookups_per_burst = 4
pub const burst_bits = 64

// A reading of the words that start from bit `at` up to `limit`. The next symbol goes at index `to`
// of the output. The last word may run past the limit.
pub data Lane { at: Size, limit: Size, to: Size }

pub type Reader {
  pub readonly code: read Code,
  pub readonly stream: Stream,
  pub readonly style: Style,
  pub readonly table: Table,
  pub readonly dictionary: Dictionary,
  pub readonly stride: Length,
}
  claim @style.suits(@code) and @table.is_for(@code, @style.per_lookup())
  claim @dictionary.is_for(@code)

pub fn Reader.new(code: Code, stream: Stream, style: Style) -> Reader {
  proved require style.suits(code)
  claim identical(result.code, code), result.stream == stream, result.style == style

  Reader {
    code,
    stream,
    style,
    table: Table.of(code, style.per_lookup()),
    dictionary: Dictionary.of(code),
    stride: code.stride(),
  }
}

// Whether a lane is where a plain reading of its course would be, and has written the same symbols.
pub spec fn Reader.is_on(self, course: Course, lane: Lane, output: [u8]) -> Bool {
  lane.limit == course.limit and course.is_followed(@code, @stream, output, lane.at, lane.to)
}

// Whether an output has only changed from index `first` up to `end`.
pub spec fn is_same_outside(after: [u8], before: [u8], first: Int, end: Int) -> Bool {
  after.size == before.size
    and every i in 0..after.size { first <= i < end or after[i] == before[i] }
}

// Reads a lane up to its limit. Returns false if it gets stuck, and leaves it at the bit where no
// word starts.
pub simd fn Reader.read(
  self,
  edit lane: Lane,
  edit output: [u8],
  course: ProofOnly<Course>,
) -> Bool {
  require lane.limit <= @stream.bit_count
  proved require @is_on(course, lane, output)
  claim @is_on(course, lane, output)
    and is_same_outside(output, old output, course.first, course.end)
  claim lane.at >= old lane.at and result == (lane.at >= lane.limit)
  claim result or @code.word_at(@stream, lane.at) is none
  claim never panics
  claim terminates

  while lane.at < lane.limit {
    decreases lane.limit - lane.at

    spec start = lane.at
    while lane.at + burst_bits <= lane.limit and @read_burst(edit lane, edit output, course) {
      invariant start <= lane.at < lane.limit
      decreases lane.limit - lane.at
    }

    if not @read_word(edit lane, edit output, course) { return false }
  }

  true
}

// Returns false if the table has no word for the bits that the lane is at.
inline fn Reader.read_burst(
  self,
  edit lane: Lane,
  edit output: [u8],
  course: ProofOnly<Course>,
) -> Bool {
  proved require @is_on(course, lane, output), lane.at + burst_bits <= lane.limit
  claim @is_on(course, lane, output)
    and is_same_outside(output, old output, course.first, course.end)
  claim old lane.at <= lane.at < lane.limit and result == (lane.at > old lane.at)
  claim never panics

  var window = @stream.bytes.load_be64(lane.at >> 3) <<% (lane.at & 7)
  var entry = u64(0), used = 0
  proof load_shows(@stream.bytes, lane.at)
  for lookup in 0..lookups_per_burst {
    invariant course.is_followed(@code, @stream, output, lane.at + used, lane.to)
    invariant 0
      <= used
      <= table.lookup_bits * lookup + if lookup == lookups_per_burst { table.extra_bits } else { 0 }
    invariant shows(window, @stream.bytes, lane.at + used, 57 - used)
    invariant if 0 < lookup < lookups_per_burst and bits_used(entry) == 0 {
      entry == @table.entries[Int(first_index(window))]
    }

    is_last = lookup == lookups_per_burst - 1
    spec before = output
    proof {
      first_lookup(@table, @code, @style.per_lookup(), @stream, lane.at + used, window)
      if is_last and bits_used(entry) == 0 {
        second_lookup(@table, @code, @style.per_lookup(), @stream, lane.at + used, window)
      }
    }

    entry =
      @table.entries[Int(if is_last { next_index(window, entry) } else { first_index(window) })]
    output.store_le64(lane.to, symbols(entry))
    proof {
      at = lane.at + used
      advances_by_store(
        course,
        @code,
        @stream,
        output,
        before,
        at,
        lane.to,
        symbols(entry),
        Int(symbol_count(entry)),
        at + Int(bits_used(entry)),
      )
      shift_shows_rest(window, @stream.bytes, at, 57 - used, Int(bits_used(entry)))
    }

    lane.to += Int(symbol_count(entry))
    window = window <<% Int(bits_used(entry))
    used += Int(bits_used(entry))
  }

  lane.at += used
  used > 0
}

// Reads the word that a lane has stalled at, and any more that are too long for the first table.
// Returns false if it gets stuck.
pub fn Reader.read_long_words(
  self,
  edit lane: Lane,
  edit output: [u8],
  course: ProofOnly<Course>,
) -> Bool {
  proved require @is_on(course, lane, output), lane.at < lane.limit
  claim @is_on(course, lane, output) and is_same_outside(output, old output, old lane.to, lane.to)
  claim if result {
    lane.at > old lane.at and lane.to > old lane.to
  } else {
    old lane.at <= lane.at < lane.limit
  }

  claim lane.to >= old lane.to
  claim never panics
  claim terminates

  while lane.at < lane.limit {
    decreases lane.limit - lane.at

    start = lane.at
    if not @read_word(edit lane, edit output, course) { return false }
    if lane.at - start <= table.lookup_bits { break }
  }

  true
}

// Reads one word without the table, as is needed for a very long word or near a limit. Returns
// false if no word starts there.
inline fn Reader.read_word(
  self,
  edit lane: Lane,
  edit output: [u8],
  course: ProofOnly<Course>,
) -> Bool {
  proved require @is_on(course, lane, output), lane.at < lane.limit
  claim @is_on(course, lane, output) and is_same_outside(output, old output, old lane.to, lane.to)
  claim if result { lane.at > old lane.at and lane.to > old lane.to } else { lane == old lane }
  claim result or @code.word_at(@stream, lane.at) is none
  claim never panics

  word = @code.match_at(@stream, lane.at) else return false
  output[lane.to] = word.symbol
  proof {
    reads_nothing(@code, @stream, lane.at)
    advances(course, @code, @stream, output, lane.at, lane.to, 1, lane.at + word.length)
  }

  lane.to += 1
  lane.at += word.length
  true
}
