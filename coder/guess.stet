// Reads pieces of a stream as if each began with a word, before anyone knows whether it does.

import ./code { Code }
import ./lanes { Lanes, lane_count, line_size }
import ./reader { Lane, Reader, spare_room }

// If only this many lanes are left, it's quicker to finish them one at a time.
const few_lanes = 4

// The words that start from bit `start` up to `limit`.
pub data Piece { start: Size, limit: Size } where start <= limit

// A reading of `count` symbols from bit `start` to bit `end`, which is its first boundary at or
// after its piece's limit.
pub data Guess { start: Size, end: Size, count: Size }

// Returns how much scratch space a piece of this many bits may need. It's an odd number of cache
// lines, so that the pieces don't all compete for the same place in the cache.
pub fn room_for(code: Code, piece_bits: Size) -> Size {
  (code.most_symbols(piece_bits) + spare_room).round_up(2 * line_size) + line_size
}

// Guesses at each piece, and leaves its symbols at the front of its room in the scratch space,
// which is made larger if it has to be. This can't fail. A guess that gets stuck may only be out of
// step, so it's dropped, and another starts one bit further on.
pub simd fn guess_at(
  reader: Reader,
  pieces: [Piece],
  room: Size,
  edit scratch: List<u8>,
  between_runs: fn(),
) -> List<Guess> {
  require pieces.size <= lane_count

  needed = pieces.size * room + line_size
  if scratch.size < needed { scratch = List.filled(needed, 0) }
  prepare(reader, edit scratch[..needed])
  var guesses = pieces.map(piece => Guess { start: piece.start, end: piece.start, count: 0 })
  var lanes = Lanes.new()
  for k, piece in pieces {
    lanes.set(k, Lane { at: piece.start, limit: piece.limit, to: k * room })
  }

  while lanes.going().count_ones() > few_lanes {
    var stalled = lanes.read_run(reader, edit scratch)
    between_runs()
    while stalled != 0 {
      k = stalled.trailing_zeros()
      stalled &= stalled - 1
      var lane = lanes.get(k)
      if not reader.read_long_words(edit lane, edit scratch) {
        prepare(reader, edit scratch[k * room..lane.to + spare_room])
        guesses[k].start = start_again(edit lane, k * room)
      }

      lanes.set(k, lane)
    }
  }

  for k in 0..pieces.size {
    var lane = lanes.get(k)
    while not reader.read(edit lane, edit scratch) {
      guesses[k].start = start_again(edit lane, k * room)
    }

    (guesses[k].end, guesses[k].count) = (lane.at, lane.to - k * room)
  }

  guesses
}

// Lanes don't write a streak's symbols, so those have to be there already.
fn prepare(reader: Reader, edit scratch: [u8]) {
  if reader.style is :streaks(common) { scratch.fill(common.symbol) }
}

// Moves a lane that's stuck to the next bit, and returns that position.
fn start_again(edit lane: Lane, first_output: Size) -> Size {
  lane.at += 1
  lane.to = first_output
  lane.at
}
