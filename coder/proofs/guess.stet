part of guess

spec fn course_of(piece: Piece, start: Start, k: Int, room: Int) -> Course {
  Course { start: start.at, limit: piece.limit, first: k * room, end: k * room + room }
}

spec fn courses_of(pieces: [Piece], starts: [Start], room: Int) -> [Course] {
  opaque

  claim result.size == min(pieces.size, starts.size)
  claim every k, course in result { course == course_of(pieces[k], starts[k], k, room) }

  range_list(0, min(pieces.size, starts.size)).map(k => course_of(pieces[k], starts[k], k, room))
}

spec fn are_within(starts: [Start], pieces: [Piece]) -> Bool {
  starts.size == pieces.size and every k, start in starts {
    pieces[k].start <= start.at <= pieces[k].limit and start.restarts <= start.at
  }
}

// Whether a course is that of a guess from this start, and has room for all of it.
spec fn Start.began(self, reader: Reader, course: Course, first_output: Int) -> Bool {
  course.start == @at
    and course.first == first_output
    and @restarts <= @at <= course.limit
    and has_room(reader.code, course.limit - @at, course.end - course.first)
}

spec fn are_at_starts(lanes: Lanes, pieces: [Piece], room: Int) -> Bool {
  every k in 0..lane_count {
    if k < pieces.size {
      lanes.at[k] == pieces[k].start
        and lanes.limit[k] == pieces[k].limit
        and lanes.to[k] == k * room
    } else {
      lanes.limit[k] == 0
    }
  }
}

proof fn lanes_start(
  lanes: Lanes,
  reader: Reader,
  scratch: [u8],
  pieces: [Piece],
  starts: [Start],
  room: Size,
) {
  spec courses = courses_of(pieces, starts, room)

  require pieces.size <= lane_count, every piece in pieces { piece.fits(reader, room) }
  require starts.size == pieces.size, every k, start in starts { start.at == pieces[k].start }
  require are_at_starts(lanes, pieces, room), scratch.size >= pieces.size * room + line_size
  require if reader.style is :streaks(common) {
    every i in 0..pieces.size * room { scratch[i] == common.symbol }
  }

  claim lanes.follow(reader, scratch, courses)
}

proof fn clears_lowest_bit(set: LaneSet) {
  require set != 0
  claim set.trailing_zeros() < lane_count and set & (set - 1) < set
  claim has_bit32(set, set.trailing_zeros())
  claim every k in 0..lane_count {
    has_bit32(set & (set - 1), k) == (has_bit32(set, k) and k != set.trailing_zeros())
  }
}

spec fn have_moved(lanes: Lanes, before: Lanes, moved: LaneSet) -> Bool {
  lanes.limit == before.limit
    and every k in 0..lane_count { lanes.at[k] >= before.at[k] + Int(has_bit32(moved, k)) }
}

// How many bits the first `count` lanes have yet to read.
spec fn bits_left(lanes: Lanes, count: Int) -> Int {
  opaque

  claim result >= 0

  if not (0 < count <= lane_count) { return 0 }
  bits_left(lanes, count - 1) + max(Int(lanes.limit[count - 1]) - Int(lanes.at[count - 1]), 0)
}

proof fn fewer_bits_are_left(lanes: Lanes, before: Lanes, count: Int, moved: Int) {
  require 0 <= count <= lane_count, lanes.limit == before.limit
  require every k in 0..lane_count { lanes.at[k] >= before.at[k] }
  require before.is_going(moved), lanes.at[moved] > before.at[moved]
  claim bits_left(lanes, count) + Int(moved < count) <= bits_left(before, count)
  decreases count

  if count > 0 { fewer_bits_are_left(lanes, before, count - 1, moved) }
}
