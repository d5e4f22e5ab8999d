import random
import ./code { Word }
import ./course { spare_room }
import ./plain
import ./styles { any_style }

// Returns a valid stream, or sometimes one that ends in noise.
fn any_stream(words: [Word], edit rng: random.Rng) -> Text {
  noise = if rng.chance(0.3) { plain.any_bits(rng.below(200), edit rng) } else { "" }
  plain.encode(words, plain.any_data(words, rng.below(600), edit rng)) + noise
}

test "a lane reads what a plain reader does, from any bit to any limit" (seed: u64) {
  var rng = random.new(seed)
  words = plain.any_words(edit rng)
  prefix_code = Code.of(words)
  bits = any_stream(words, edit rng)
  bytes = plain.to_bytes(bits, padding: each('0', '1'))
  reader =
    Reader.new(prefix_code, Stream { bytes, bit_count: bits.size }, any_style(words, edit rng))
  for start in [0, rng.below(bits.size + 1)] {
    whole = plain.read_from(words, bits, start)
    for limit in [bits.size, rng.below(bits.size + 1)] {
      var lane = Lane { at: start, limit, to: 0 }
      var output = List.filled(bits.size + spare_room, u8(0))
      is_done = reader.read(
        edit lane,
        edit output,
        proof_only(Course { start, limit, first: 0, end: output.size }),
      )
      end = whole.boundaries.find_where(at => at >= limit)
      count = end else whole.symbols.size
      expect is_done == (end is not none)
      expect lane.at == whole.boundaries[count]
      expect output[..lane.to] == whole.symbols[..count]
    }
  }
}
