// Compares `measure_recovery` with plain readers that start anywhere in the whole stream. The data
// is too large to be measured whole, and has the rows, runs and repeats that can mislead a sample.

import anywhere { Code, Stream, Word }
import parallel
import random
import ./plain { any_words, tree_of, word_end, write_plainly }

const case_count = 200
const guess_count = 8192
const horizon = 4096

// Makes a run of one symbol, a short pattern that's repeated, or noise.
fn any_stretch(words: [Word], size: Size, edit rng: random.Rng) -> List<u8> {
  period = [1, rng.between(2, 5), size][rng.below(3)]
  choices = rng.between(1, words.size)
  pattern = List.filled_by(period, _ => words[rng.below(choices)].symbol)
  List.filled_by(size, i => pattern[i % period])
}

// Makes rows that all begin alike. Their size and their number are often round, as in real files.
fn any_data(words: [Word], edit rng: random.Rng) -> List<u8> {
  size = if rng.chance(0.5) { 1 << rng.between(17, 20) } else { rng.between(1 << 16, 1 << 20) }
  row_size = if rng.chance(0.5) { 1 << rng.between(1, 15) } else { rng.between(2, 1 << 15) }
  head = any_stretch(words, rng.below(row_size), edit rng)
  var data = List<u8>()
  while data.size < size {
    data.extend(head)
    data.extend(any_stretch(words, row_size - head.size, edit rng))
  }

  data.truncate(size)
  data
}

// Returns how many bits each of some guesses takes to fall into step, or none if it's lost.
fn guess_plainly(words: [Word], data: [u8], edit rng: random.Rng) -> List<Size?> {
  tree = tree_of(words)
  var stride = 0
  for word in words { stride = stride.gcd(word.length) }

  // The data begins again after its end, so that every guess can go as far as the horizon.
  (bytes, bit_count) = write_plainly(words, data + data[..2 * horizon])
  stream = Stream { bytes, bit_count }
  var boundaries: List<Size> = [0]
  while word_end(tree, stream, boundaries[boundaries.size - 1]) is some(end) {
    boundaries.push(end)
  }

  List.filled_by(guess_count, _ => {
    start = stride * rng.below(boundaries[data.size] / stride)
    var at = start, next = boundaries.partition_point(boundary => boundary < start)
    while at - start <= horizon {
      while boundaries[next] < at { next += 1 }
      if boundaries[next] == at { return Size(at - start) }
      at = word_end(tree, stream, at) else (at + stride)
    }

    none
  })
}

// Whether the mean of a measurement's probes is as near to that of the plain guesses as chance
// allows. That's five standard errors, and ten probes with the largest value, which may be rare.
fn is_near(total: Int, probes: Size, guessed: [Int], largest: Int) -> Bool {
  mean = F64(guessed.sum()) / F64(guessed.size)
  variance = guessed.sum(value => (F64(value) - mean).powi(2)) / F64(guessed.size)
  error = (variance / F64(probes) + variance / F64(guessed.size)).sqrt()
  (F64(total) / F64(probes) - mean).abs() <= 5.0 * error + 10.0 * F64(largest) / F64(probes)
}

fn agrees(seed: Int) -> Bool {
  var rng = random.new(seed)
  words = any_words(edit rng)
  data = any_data(words, edit rng)
  measured = anywhere.measure_recovery(Code.of(words), data)
  guesses = guess_plainly(words, data, edit rng)
  bits = guesses.map(guess => Int(guess else horizon))
  losses = guesses.map(guess => Int(guess is none))
  is_near(measured.total_bits, measured.probes, bits, horizon)
    and is_near(measured.lost, measured.probes, losses, 1)
}

fn main() -> u8 {
  wrong = parallel.filter(List.filled_by(case_count, seed => seed), seed => not agrees(seed))
  Console.print("{wrong.size} of {case_count} cases are measured wrongly: {wrong}")
  u8(not wrong.is_empty())
}
