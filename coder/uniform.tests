import random
import ./plain

test "only a code with every word of one length is uniform" {
  expect Uniform.of(Code.of(plain.lettered(["00", "01", "11", "10"])))?.length == 2
  spellings =
    each(["00", "01", "11"][..], ["00", "01", "11", "100"][..], ["0"][..], ["000000000"][..], [])
  expect Uniform.of(Code.of(plain.lettered(spellings))) is none
}

test "any part of a stream is what a plain reader finds there" (seed: u64) {
  var rng = random.new(seed)
  words = plain.uniform_words(rng.between(1, 8), edit rng)
  bits = plain.any_bits(rng.below(6000), edit rng)
  bytes = plain.to_bytes(bits, padding: '1')
  truth = plain.read_from(words, bits).symbols
  first = rng.below(truth.size / 4 + 1).round_down(8)
  var output = List.filled(truth.size - first - rng.below(truth.size / 4 + 1), u8(0))
  uniform = try Uniform.of(Code.of(words))
  uniform.read(Stream { bytes, bit_count: bits.size }, 0, first, edit output)
  expect output == truth[first..first + output.size]
}
