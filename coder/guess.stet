// Reads pieces of a stream as if each began with a word, before anyone knows whether it does.

import ./code { Code }
import ./course { Course, spare_room }
import ./lanes { Lanes, lane_count, line_size }
import ./reader { Lane, Reader }

// If only this many lanes are left, it's quicker to finish them one at a time.
const few_lanes = 4

// A guess that gets stuck more often than this is given up. The stream is very likely damaged, and
// trying every bit of a piece would take hundreds of times as long as reading it.
const max_restarts = 1024

// The words that start from bit `start` up to `limit`.
pub data Piece { start: Size, limit: Size } where start <= limit

// A reading of `count` symbols from bit `start` to bit `end`, which is its first boundary at or
// after its piece's limit.
pub data Guess { start: Size, end: Size, count: Size }

// Returns how much scratch space a piece of this many bits may need. It's an odd number of cache
// lines, so that the pieces don't all compete for the same place in the cache.
pub fn room_for(code: Code, piece_bits: Size) -> Size {
  (code.most_symbols(piece_bits) + spare_room).round_up(2 * line_size) + line_size
}

// Guesses at each piece, and leaves its symbols at the front of its room in the scratch space,
// which is made larger if it has to be. This can't fail. A guess that gets stuck may only be out of
// step, so it's dropped, and another starts one bit further on.
pub simd fn guess_at(
  reader: Reader,
  pieces: [Piece],
  room: Size,
  edit scratch: List<u8>,
  between_runs: fn(),
) -> List<Guess> {
  require pieces.size <= lane_count

  needed = pieces.size * room + line_size
  if scratch.size < needed { scratch = List.filled(needed, 0) }
  prepare(reader, edit scratch[..needed])
  var starts = pieces.map(piece => Start { at: piece.start })
  var lanes = Lanes.new()
  for k, piece in pieces {
    lanes.set(k, Lane { at: piece.start, limit: piece.limit, to: k * room })
  }

  while lanes.going().count_ones() > few_lanes {
    var stalled = lanes.read_run(reader, edit scratch, proof_only([]))
    between_runs()
    while stalled != 0 {
      k = stalled.trailing_zeros()
      stalled &= stalled - 1
      var lane = lanes.get(k)
      if not reader.read_long_words(
        edit lane,
        edit scratch,
        proof_only(course_of(pieces[k], starts[k], k, room)),
      ) {
        prepare(reader, edit scratch[k * room..lane.to + spare_room])
        starts[k].move_on(edit lane, k * room)
      }

      lanes.set(k, lane)
    }
  }

  var guesses = List<Guess>()
  for k, piece in pieces {
    var lane = lanes.get(k)
    while not reader.read(
      edit lane,
      edit scratch,
      proof_only(course_of(piece, starts[k], k, room)),
    ) {
      starts[k].move_on(edit lane, k * room)
    }

    guesses.push(Guess { start: starts[k].at, end: lane.at, count: lane.to - k * room })
  }

  guesses
}

// Lanes don't write a streak's symbols, so those have to be there already.
fn prepare(reader: Reader, edit scratch: [u8]) {
  if reader.style is :streaks(common) { scratch.fill(common.symbol) }
}

// Where the latest guess at a piece started, and how many there were before it.
type Start { at: Size, restarts: Size = 0 }

// Starts a lane that's stuck again at the next bit, or at its limit if it's given up.
fn Start.move_on(edit self, edit lane: Lane, first_output: Size) {
  @restarts += 1
  @at = if @restarts > max_restarts { lane.limit } else { lane.at + 1 }
  lane = Lane { ..lane, at: @at, to: first_output }
}

spec fn course_of(piece: Piece, start: Start, k: Int, room: Int) -> Course {
  Course { start: start.at, limit: piece.limit, first: k * room, end: k * room + room }
}
