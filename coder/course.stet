// What claims mean by a reading that's under way, and keeps to its own part of a shared output.

import ./bits { byte_in }
import ./code { Code }
import ./reading { goes_on, moves_on, position_after, reads, reads_packed, symbol_after }
import ./stream { Stream }

// A burst makes up to two stores of eight bytes, however few symbols it found. So an output needs
// this much room after its last symbol, and what's left there means nothing.
pub const spare_room = 16

// A reading of the words that start from bit `start` up to `limit`. Its room is the output from
// index `first` up to `end`.
pub spec data Course { start: Int, limit: Int, first: Int, end: Int }

// Whether a reading that has got to bit `at` and index `to` has written a plain reading's symbols,
// and still has room for the rest.
pub spec fn Course.is_followed(
  self,
  code: Code,
  stream: Stream,
  output: [u8],
  at: Int,
  to: Int,
) -> Bool {
  opaque

  claim if result {
    0 <= @first <= to <= @end - spare_room and @end <= output.size and @limit <= stream.bit_count
  }

  0 <= @first <= to
    and @end <= output.size
    and @limit <= stream.bit_count
    and has_room(code, @limit - at, @end - to)
    and position_after(code, stream, @start, to - @first) == at
    and every i in @first..to { symbol_after(code, stream, @start, i - @first) == output[i] }
}

// Whether `room` is enough for all the words that can start within this many bits.
pub spec fn has_room(code: Code, bits: Int, room: Int) -> Bool {
  room >= spare_room
    and (code.words.is_empty() or (room - spare_room) * code.shortest_length() >= bits)
}

// Whether two outputs are the same from index `first` up to `end`.
pub spec fn agree(a: [u8], b: [u8], first: Int, end: Int) -> Bool {
  0 <= first and end <= a.size and a.size == b.size and every i in first..end { a[i] == b[i] }
}

// Whether the course's room has only changed by a store of eight bytes, which may be outside it.
pub spec fn Course.has_stored(self, after: [u8], before: [u8], place: Int, value: u64) -> Bool {
  0 <= @first and @end <= after.size and after.size == before.size and every i in @first..@end {
    after[i] == if place <= i < place + 8 { byte_in(value, i - place) } else { before[i] }
  }
}

pub proof fn is_undisturbed(
  course: Course,
  code: Code,
  stream: Stream,
  after: [u8],
  before: [u8],
  at: Int,
  to: Int,
) {
  require course.is_followed(code, stream, before, at, to), agree(after, before, course.first, to)
  claim course.is_followed(code, stream, after, at, to)
}

// A reading goes on by `count` words that are in the output, of which the last starts before its
// limit.
pub proof fn advances(
  course: Course,
  code: Code,
  stream: Stream,
  output: [u8],
  at: Int,
  to: Int,
  count: Int,
  end: Int,
) {
  require course.is_followed(code, stream, output, at, to), count >= 0
  require position_after(code, stream, at, count) == end
  require end <= course.limit or (count == 1 and at < course.limit)
  require every i in 0..count {
    if to + i < course.end { symbol_after(code, stream, at, i) == output[to + i] }
  }

  claim course.is_followed(code, stream, output, end, to + count)

  takes_bits(code, stream, at, count)
  goes_on(code, stream, course.start, to - course.first, at, count)
  prove every i in to..to + count {
    symbol_after(code, stream, course.start, i - course.first) == output[i]
  } by {
    goes_on(code, stream, course.start, to - course.first, at, i - to)
  }
}

pub proof fn takes_bits(code: Code, stream: Stream, from: Int, count: Int) {
  require count >= 0
  claim if position_after(code, stream, from, count) is some(end) {
    count * code.shortest_length() <= end - from and (count == 0 or not code.words.is_empty())
  }

  decreases count

  if count > 0 { takes_bits(code, stream, from, count - 1) }
}

pub proof fn advances_by_store(
  course: Course,
  code: Code,
  stream: Stream,
  after: [u8],
  before: [u8],
  at: Int,
  to: Int,
  symbols: u64,
  count: Int,
  end: Int,
) {
  require course.is_followed(code, stream, before, at, to),
    course.has_stored(after, before, to, symbols)
  require reads_packed(code, stream, at, symbols, count, end), 0 <= count <= 8, end <= course.limit
  claim course.is_followed(code, stream, after, end, to + count)

  advances(course, code, stream, after, at, to, count, end)
}

pub proof fn has_read(course: Course, code: Code, stream: Stream, output: [u8], at: Int, to: Int) {
  require course.is_followed(code, stream, output, at, to)
  claim reads(code, stream, course.start, output[course.first..to], at)
  claim course.start <= at <= max(course.start, stream.bit_count)

  moves_on(code, stream, course.start, 0, to - course.first)
}
