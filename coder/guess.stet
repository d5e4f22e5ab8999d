// Reads pieces of a stream as if each began with a word, before anyone knows whether it does.

part proofs/guess

import ./code { Code, Length }
import ./course { Course, agree, has_read, has_room, is_undisturbed, spare_room }
import ./lanes { LaneSet, Lanes, is_set_to_go, lane_count, line_size, one_lane_moves }
import ./reader { Lane, Reader, is_same_outside }
import ./reading { reads }

// If only this many lanes are left, it's quicker to finish them one at a time.
const few_lanes = 4

// A guess that gets stuck more often than this is given up. The stream is very likely damaged, and
// trying every bit of a piece would take hundreds of times as long as reading it.
const max_restarts = 1024

// How many bytes of scratch space a piece has. No plan comes near this bound, which only shows that
// an index into the rooms of all the lanes can't overflow.
pub type Room = Size where it <= 1 << 32

// The words that start from bit `start` up to `limit`.
pub data Piece { start: Size, limit: Size } where start <= limit

// A reading of `count` symbols from bit `start` to bit `end`, which is its first boundary at or
// after its piece's limit.
pub data Guess { start: Size, end: Size, count: Size }

// Whether this is a plain reading that starts within the piece and covers the rest of it, and its
// symbols are in the scratch space from index `first` on.
pub spec fn Guess.is_read(
  self,
  reader: Reader,
  piece: Piece,
  scratch: [u8],
  first: Int,
  room: Int,
) -> Bool {
  piece.start <= @start <= piece.limit <= @end <= reader.stream.bit_count
    and 0 <= first
    and @count <= room
    and first + room <= scratch.size
    and reads(reader.code, reader.stream, @start, scratch[first..first + @count], @end)
}

pub spec fn Piece.fits(self, reader: Reader, room: Int) -> Bool {
  @limit <= reader.stream.bit_count and has_room(reader.code, @limit - @start, room)
}

// Returns how much scratch space a piece of this many bits may need. It's an odd number of cache
// lines, so that the pieces don't all compete for the same place in the cache.
pub fn room_for(code: Code, piece_bits: Size) -> Size {
  claim has_room(code, piece_bits, result) and result <= piece_bits + 4 * line_size

  (code.most_symbols(piece_bits) + spare_room).round_up(2 * line_size) + line_size
}

// Guesses at each piece, and leaves its symbols at the front of its room in the scratch space,
// which is made larger if it has to be. This can't fail. A guess that gets stuck may only be out of
// step, so it's dropped, and another starts at the next bit where a boundary could be.
pub simd fn guess_at(
  reader: Reader,
  pieces: [Piece],
  room: Room,
  edit scratch: List<u8>,
  between_runs: fn(),
) -> List<Guess> {
  require pieces.size <= lane_count
  proved require every piece in pieces { piece.fits(reader, room) }
  claim result.size == pieces.size
    and every k, guess in result { guess.is_read(reader, pieces[k], scratch, k * room, room) }

  needed = pieces.size * room + line_size
  if scratch.size < needed { scratch = List.filled(needed, 0) }
  prepare(reader, edit scratch[..needed])
  var starts = pieces.map(piece => Start { at: piece.start })
  var lanes = lanes_for(pieces, room)
  proof lanes_start(lanes, reader, scratch, pieces, starts, room)
  while lanes.going().count_ones() > few_lanes {
    decreases bits_left(lanes, lane_count)

    spec before = lanes
    spec going = lanes.going().trailing_zeros()
    proof clears_lowest_bit(lanes.going())
    stalled = lanes.read_run(reader, edit scratch, proof_only(courses_of(pieces, starts, room)))
    between_runs()
    free_lanes(reader, stalled, edit lanes, edit starts, edit scratch, room, proof_only(pieces))
    proof fewer_bits_are_left(lanes, before, lane_count, going)
  }

  finish(reader, lanes, starts, edit scratch, room, proof_only(pieces))
}

fn lanes_for(pieces: [Piece], room: Room) -> Lanes {
  proved require pieces.size <= lane_count
  claim are_at_starts(result, pieces, room)
  claim never panics

  var lanes = Lanes.new()
  for k, piece in pieces {
    lanes.set(k, Lane { at: piece.start, limit: piece.limit, to: k * room })
  }

  lanes
}

// Gets each stalled lane past a word that the table doesn't have, or else starts it again.
inline fn free_lanes(
  reader: Reader,
  stalled: LaneSet,
  edit lanes: Lanes,
  edit starts: [Start],
  edit scratch: [u8],
  room: Room,
  pieces: ProofOnly<List<Piece>>,
) {
  proved require every piece in pieces { piece.fits(reader, room) }
  proved require are_within(starts, pieces),
    lanes.follow(reader, scratch, courses_of(pieces, starts, room))
  proved require every k in 0..lane_count {
    if has_bit32(stalled, k) { lanes.is_going(k) }
  }

  claim are_within(starts, pieces)
    and lanes.follow(reader, scratch, courses_of(pieces, starts, room))
  claim have_moved(lanes, old lanes, stalled)
  claim never panics
  claim terminates

  var left = stalled
  while left != 0 {
    invariant are_within(starts, pieces)
      and lanes.follow(reader, scratch, courses_of(pieces, starts, room))
    invariant lanes.limit == old lanes.limit and every k in 0..lane_count {
      if has_bit32(left, k) {
        has_bit32(stalled, k) and lanes.at[k] == (old lanes.at)[k]
      } else {
        lanes.at[k] >= (old lanes.at)[k] + Int(has_bit32(stalled, k))
      }
    }

    decreases left

    k = left.trailing_zeros()
    proof clears_lowest_bit(left)
    left &= left - 1
    spec courses = courses_of(pieces, starts, room)
    spec old_lanes = lanes
    spec old_scratch = scratch
    prove k < pieces.size and courses[k] == course_of(pieces[k], starts[k], k, room)
    proof has_read(
      courses[k],
      reader.code,
      reader.stream,
      scratch,
      Int(lanes.at[k]),
      Int(lanes.to[k]),
    )
    var lane = lanes.get(k)
    starts[k].get_past_stall(reader, edit lane, edit scratch, k * room, proof_only(courses[k]))
    lanes.set(k, lane)
    proof one_lane_moves(lanes, old_lanes, reader, scratch, old_scratch, courses, k, starts[k].at)
    prove courses_of(pieces, starts, room)
      == courses.with_item_at(k, Course { ..courses[k], start: starts[k].at })
  }
}

// Reads the rest of each lane by itself.
inline fn finish(
  reader: Reader,
  lanes: Lanes,
  starts: [Start],
  edit scratch: [u8],
  room: Room,
  pieces: ProofOnly<List<Piece>>,
) -> List<Guess> {
  proved require every piece in pieces { piece.fits(reader, room) }
  proved require are_within(starts, pieces),
    lanes.follow(reader, scratch, courses_of(pieces, starts, room))
  claim result.size == pieces.size
    and every k, guess in result { guess.is_read(reader, pieces[k], scratch, k * room, room) }
  claim never panics
  claim terminates

  spec courses = courses_of(pieces, starts, room)
  var guesses = List<Guess>()
  for k, start in starts {
    invariant guesses.size == k
      and every j, guess in guesses { guess.is_read(reader, pieces[j], scratch, j * room, room) }
    invariant agree(scratch, old scratch, k * room, scratch.size)

    prove courses[k] == course_of(pieces[k], start, k, room)
    proof {
      is_undisturbed(
        courses[k],
        reader.code,
        reader.stream,
        scratch,
        old scratch,
        Int(lanes.at[k]),
        Int(lanes.to[k]),
      )
    }

    guess = finish_lane(reader, lanes.get(k), start, edit scratch, k * room, proof_only(courses[k]))

    guesses.push(guess)
  }

  guesses
}

inline fn finish_lane(
  reader: Reader,
  left_off: Lane,
  latest: Start,
  edit scratch: [u8],
  first_output: Size,
  course: ProofOnly<Course>,
) -> Guess {
  proved require latest.began(reader, course, first_output), reader.is_on(course, left_off, scratch)
  claim course.start <= result.start <= course.limit <= result.end <= reader.stream.bit_count
  claim first_output + result.count <= course.end
    and is_same_outside(scratch, old scratch, course.first, course.end)
  claim reads(
    reader.code,
    reader.stream,
    result.start,
    scratch[first_output..first_output + result.count],
    result.end,
  )
  claim never panics
  claim terminates

  var lane = left_off, start = latest
  spec var current = course
  while not reader.read(edit lane, edit scratch, proof_only(current)) {
    invariant current == Course { ..course, start: start.at } and course.start <= start.at
    decreases lane.limit - start.at

    proof has_read(current, reader.code, reader.stream, scratch, lane.at, lane.to)
    start.move_on(edit lane, reader.stride, first_output)
    spec current = Course { ..course, start: start.at }
  }

  Guess { start: start.at, end: lane.at, count: lane.to - first_output }
}

// Lanes don't write a streak's symbols, so those have to be there already.
fn prepare(reader: Reader, edit scratch: [u8]) {
  if reader.style is :streaks(common) { scratch.fill(common.symbol) }
}

// Where the latest guess at a piece started, and how many there were before it.
type Start { at: Size, restarts: Size = 0 }

inline fn Start.get_past_stall(
  edit self,
  reader: Reader,
  edit lane: Lane,
  edit scratch: [u8],
  first_output: Size,
  course: ProofOnly<Course>,
) {
  proved require @began(reader, course, first_output),
    lane.at < lane.limit,
    lane.limit == course.limit
  proved require is_set_to_go(course, reader, scratch, lane.at, lane.to)
  claim old @at <= @at <= course.limit and @restarts <= @at
  claim lane.at > old lane.at and lane.limit == course.limit
  claim is_set_to_go(Course { ..course, start: @at }, reader, scratch, lane.at, lane.to)
  claim is_same_outside(scratch, old scratch, course.first, course.end)
  claim never panics

  if not reader.read_long_words(edit lane, edit scratch, course) {
    proof has_read(course, reader.code, reader.stream, scratch, lane.at, lane.to)
    prepare(reader, edit scratch[first_output..lane.to + spare_room])
    @move_on(edit lane, reader.stride, first_output)
  }
}

// Starts a lane that's stuck again one stride further on, or at its limit if it's given up.
fn Start.move_on(edit self, edit lane: Lane, stride: Length, first_output: Size) {
  @restarts += 1
  @at = if @restarts > max_restarts { lane.limit } else { min(lane.at + stride, lane.limit) }
  lane = Lane { ..lane, at: @at, to: first_output }
}
