import random
import ./guess { Piece, guess_at, room_for }
import ./plain
import ./reader { Reader }
import ./seam
import ./stream { Stream }

fn measured(spellings: [Str], data: Str) -> Recovery {
  Sample.of(data).measure(Code.of(plain.lettered(spellings)))
}

fn probe(code: Code, data: [u8], place: Size, skipped: Size) -> Size? {
  bits_to_recover(code, spellings_of(code), code.stride(), data, place, skipped)
}

// Returns how far plain readers go from bit `start` to one of the boundaries, if that's within the
// horizon. Each takes over one stride after the bit where the last got stuck.
fn recover_plainly(code: Code, bits: Str, boundaries: Set<Int>, start: Int) -> Int? {
  var from = start
  while from <= start + horizon {
    reading = plain.read_from(code.words, bits, from)
    meeting = reading.boundaries.first_where(at => boundaries.has(at) and at <= start + horizon)
    if meeting is some(at) { return at - start }
    from = (try reading.stuck_at) + code.stride()
  }

  none
}

test "a measurement worked by hand" {
  // In 110 110 …, guesses at the three bits of a word are in step after 0, 2 and 1 bits.
  recovery = measured(["0", "10", "110", "111"], "c")
  expect recovery == Recovery { probes: 3, lost: 0, total_bits: 3 }
  expect recovery.mean_bits() == 1.0
}

test "guesses that never fall into step are lost" {
  expect measured(["0", "10", "110", "111"], "dd")
    == Recovery { probes: 6, lost: 4, total_bits: 4 * horizon }
}

test "words of one length are always in step, since guesses start at multiples of it" {
  expect measured(["00", "01", "10", "11"], "abcd")
    == Recovery { probes: 4, lost: 0, total_bits: 0 }
}

test "no data needs no recovery" { expect measured([], "").mean_bits() == 0.0 }

test "a sample has symbols from all through large data" {
  data = List.filled_by(1 << 18, i => u8(i >> 10))
  expect Sample.of(data).symbols == List.filled_by(1 << 16, i => u8(i >> 8))
}

test "probes are spread over the whole sample" {
  starts = spread_starts(30 * probe_count, 3, probe_count)
  expect starts.size == probe_count
  for i, start in starts { expect start / 30 == i and start % 3 == 0 }
  expect Set.of(starts.map(start => start % 30)).size == 10
}

test "the measurement is what plain readers from each bit would find" (seed: u64) {
  var rng = random.new(seed)
  words = plain.any_words(edit rng).filter(word => word.length <= 6)
  if words.is_empty() { return }
  code = Code.of(words)
  data = plain.any_data(words, rng.between(1, 4), edit rng)
  once = plain.encode(words, data)
  bits = once.repeat((horizon + 100) / once.size + 2)
  boundaries = Set.of(plain.read_from(words, bits).boundaries)
  var expected = Recovery { probes: 0, lost: 0, total_bits: 0 }
  for start in 0..once.size by code.stride() {
    distance = recover_plainly(code, bits, boundaries, start)
    expected.probes += 1
    expected.lost += Int(distance is none)
    expected.total_bits += distance else horizon
  }

  expect Sample.of(data).measure(code) == expected
}

// The test above only has short words, and only data that's probed at every bit.
test "each probe finds what a plain reader would, with words of any length" (seed: u64) {
  var rng = random.new(seed)
  words = plain.any_words(edit rng)
  code = Code.of(words)
  data = plain.any_data(words, rng.between(1, 60), edit rng)
  once = plain.encode(words, data)
  bits = once.repeat((horizon + 200) / once.size + 2)
  boundaries = plain.read_from(words, bits).boundaries
  is_boundary = Set.of(boundaries)
  for _ in 0..4 {
    start = rng.below(once.size)
    place = boundaries.partition_point(at => at <= start) - 1
    found = probe(code, data, place, start - boundaries[place])
    expect found == recover_plainly(code, bits, is_boundary, start)
  }
}

test "each probe goes as far as the decoder's guess from the same bit" (seed: u64) {
  var rng = random.new(seed)
  words = plain.strided_words(rng.between(1, 2), edit rng)
  code = Code.of(words)
  data = plain.any_data(words, rng.between(1, 60), edit rng)
  once = plain.encode(words, data)
  bits = once.repeat((horizon + 200) / once.size + 2)
  bytes = plain.to_bytes(bits)
  stream = Stream { bytes, bit_count: bits.size }
  reader = Reader.new(code, stream, :pairs)
  boundaries = plain.read_from(words, once).boundaries
  var scratch = List<u8>()
  for start in spread_starts(once.size, code.stride(), 4) {
    piece = Piece { start, limit: start + horizon + 1 }
    guess = guess_at(reader, [piece], room_for(code, horizon + 1), edit scratch, () => {})[0]
    place = boundaries.partition_point(at => at <= start) - 1
    meeting =
      seam.find(code, stream, boundaries[place], guess.start, piece.limit)?.at else piece.limit
    found = probe(code, data, place, start - boundaries[place])
    expect found == if meeting < piece.limit { meeting - start } else { none }
  }
}

test "a guess is followed up to the horizon, and no further" {
  // The guess starts one bit into a run of the word that's all ones, and meets the true reading at
  // the end of the word after that run.
  length = each(2, 3, 56)
  spellings = List.filled_by(length, ones => "1".repeat(ones) + "0") + ["1".repeat(length)]
  words = plain.lettered(spellings.map(spelling => spelling[..]))
  code = Code.of(words)
  distance = horizon + each(-1, 0, 1)
  run = List.filled(distance / length, words[length].symbol)
  found = probe(code, run + [words[distance % length].symbol], 0, 1)
  expect found == if distance <= horizon { distance } else { none }
}

test "measuring any code on any data stays within its limits" (seed: u64) {
  var rng = random.new(seed)
  words = plain.any_words(edit rng)
  data = plain.any_data(words, rng.below(40), edit rng)
  code = Code.of(words)
  recovery = Sample.of(data).measure(code)
  expect recovery.probes == min(plain.encode(words, data).size / code.stride(), probe_count)
  expect recovery.lost * horizon <= recovery.total_bits <= recovery.probes * horizon
}
