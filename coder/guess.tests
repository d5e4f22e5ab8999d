import random
import ./code { max_length }
import ./plain
import ./stream { Stream }
import ./styles { any_style }

test "each guess is a plain reading from its start to its piece's limit" (seed: u64) {
  var rng = random.new(seed)
  words = plain.any_words(edit rng)
  code = Code.of(words)
  bits = plain.encode(words, plain.any_data(words, rng.below(3000), edit rng))
  bytes = plain.to_bytes(bits)
  count = if rng.chance(0.5) { lane_count } else { rng.between(1, lane_count) }
  size = bits.size / count
  pieces = List.filled_by(count, k => Piece { start: k * size, limit: (k + 1) * size })
  room = room_for(code, size)
  var scratch = List<u8>()
  reader = Reader.new(code, Stream { bytes, bit_count: bits.size }, any_style(words, edit rng))
  for k, guess in guess_at(reader, pieces, room, edit scratch, () => {}) {
    reach = bits.first_bytes(pieces[k].limit + max_length)
    reading = plain.read_from(words, reach, guess.start)
    expect reading.boundaries.find_where(at => at >= pieces[k].limit) == guess.count
    expect reading.boundaries[guess.count] == guess.end
    expect reading.symbols[..guess.count] == scratch.chunk(k, room)[..guess.count]

    // It only starts late if it has to.
    stuck_at = plain.read_from(words, reach, pieces[k].start).stuck_at else bits.size
    expect (guess.start == pieces[k].start) == (stuck_at >= pieces[k].limit)
  }
}

test "however often it gets stuck, a guess only starts where a boundary could be" (seed: u64) {
  var rng = random.new(seed)
  stride = rng.between(2, 8)
  words = plain.strided_words(stride, edit rng)
  if words.is_empty() { return }
  code = Code.of(words)
  bits = plain.encode(words, plain.any_data(words, rng.below(1500), edit rng))
  bytes = plain.to_bytes(bits)
  count = rng.between(1, lane_count)
  size = (bits.size / count).round_down(stride)
  pieces = List.filled_by(count, k => Piece { start: k * size, limit: (k + 1) * size })
  var scratch = List<u8>()
  reader = Reader.new(code, Stream { bytes, bit_count: bits.size }, any_style(words, edit rng))
  for guess in guess_at(reader, pieces, room_for(code, size), edit scratch, () => {}) {
    expect guess.start % stride == 0
  }
}

test "a guess that gets stuck starts again at the next bit where a boundary could be" {
  code = Code.of(plain.lettered(["0", "10"]))
  bytes = plain.to_bytes("00110100")
  var scratch = List<u8>()
  reader = Reader.new(code, Stream { bytes, bit_count: 8 }, :pairs)
  guesses = guess_at(
    reader,
    [Piece { start: 0, limit: 8 }; lane_count],
    room_for(code, 8),
    edit scratch,
    () => {},
  )
  expect guesses[0] == Guess { start: 3, end: 8, count: 3 }
  expect scratch[..3] == "bba".bytes
}

test "a guess that keeps getting stuck is given up" {
  code = Code.of(plain.lettered(["0", "10"]))
  stuck = each(max_restarts, max_restarts + 1)
  bytes = plain.to_bytes("1".repeat(stuck + 1) + "0".repeat(200))
  end = stuck + 201
  var scratch = List<u8>()
  reader = Reader.new(code, Stream { bytes, bit_count: end }, :pairs)
  pieces = List.filled(each(1, few_lanes + 1), Piece { start: 0, limit: end })
  guess = guess_at(reader, pieces, room_for(code, end), edit scratch, () => {})[0]
  expect guess
    == if stuck > max_restarts {
      Guess { start: end, end, count: 0 }
    } else {
      Guess { start: stuck, end, count: 200 }
    }
}
