import random
import ./plain

fn seam_in(spellings: [Str], bits: Str, from: Size, guess_start: Size) -> Seam? {
  bytes = plain.to_bytes(bits)
  stream = Stream { bytes, bit_count: bits.size }
  find(Code.of(plain.lettered(spellings)), stream, from, guess_start, bits.size)
}

test "a seam worked by hand" {
  // The true reading is 111 110 0 10, and the guess reads 111 10 0 10.
  expect seam_in(["0", "10", "110", "111"], "111110010", 3, 1)
    == Seam { from: 3, at: 6, bridge: ['c'], skipped: 2 }
}

test "a guess that starts on a boundary loses nothing" {
  expect seam_in(["0", "1"], "0110", 2, 2) == Seam { from: 2, at: 2, bridge: [], skipped: 0 }
}

test "a guess that stays out of step has no seam" {
  expect seam_in(["0", "10", "110", "111"], "111".repeat(50), 3, each(1, 2)) is none
}

test "the seam is the first boundary that two plain readings share" (seed: u64) {
  var rng = random.new(seed)
  words = plain.any_words(edit rng)
  code = Code.of(words)
  bits = plain.encode(words, plain.any_data(words, rng.below(80), edit rng))
  bytes = plain.to_bytes(bits)
  truth = plain.read_from(words, bits)
  for _ in 0..8 {
    start = rng.below(bits.size + 1)
    limit = rng.between(start, bits.size)
    guess = plain.read_from(words, bits, start)
    expected = truth.boundaries.find_where(at => guess.boundaries.has(at)).map(count => {
      at = truth.boundaries[count]
      skipped = guess.boundaries.count(earlier => earlier < at)
      Seam { from: 0, at, bridge: truth.symbols[..count], skipped }
    })

    found = find(code, Stream { bytes, bit_count: bits.size }, 0, start, limit)
    is_in_reach = expected is some(seam)
      and (truth.boundaries + guess.boundaries).all(at => at < limit or at >= seam.at)
    expect found == if is_in_reach { expected } else { none }
  }
}
