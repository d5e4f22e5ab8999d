// Reads pieces of a stream as if each began with a word, before anyone knows whether it does.

import ./code { Code }
import ./reader { Lane, Reader, lane_count, spare_room }

// The words that start from bit `start` up to `limit`.
pub data Piece { start: Size, limit: Size } where start <= limit

// A reading of `count` symbols from bit `start` to bit `end`, which is its first boundary at or
// after its piece's limit.
pub data Guess { start: Size, end: Size, count: Size }

// Returns how much scratch space a piece of this many bits may need.
pub fn room_for(code: Code, piece_bits: Size) -> Size { code.most_symbols(piece_bits) + spare_room }

// Guesses at each piece, and leaves its symbols at the front of its equal share of the scratch
// space. This can't fail. A guess that gets stuck may only be out of step, so it's dropped, and
// another starts one bit further on.
pub fn guess_at(reader: Reader, pieces: [Piece], edit scratch: [u8]) -> List<Guess> {
  require pieces.size == lane_count

  room = scratch.size / lane_count
  var starts = pieces.map(piece => piece.start)
  var lanes = [Lane { at: 0, limit: 0, to: 0 }; lane_count]
  for k, piece in pieces {
    lanes[k] = Lane { at: piece.start, limit: piece.limit, to: k * room }
  }

  while reader.read_together(edit lanes, edit scratch) is some(k) {
    starts[k] = start_again(edit lanes[k], k * room)
  }

  for k in 0..lane_count {
    while not reader.read(edit lanes[k], edit scratch) {
      starts[k] = start_again(edit lanes[k], k * room)
    }
  }

  List.filled_by(lane_count, k => {
    Guess { start: starts[k], end: lanes[k].at, count: lanes[k].to - k * room }
  })
}

// Moves a lane that's stuck to the next bit, and returns that position.
fn start_again(edit lane: Lane, first_output: Size) -> Size {
  lane.at += 1
  lane.to = first_output
  lane.at
}
