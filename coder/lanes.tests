import random
import ./course { spare_room }
import ./plain
import ./styles { any_style }

// Each stalled lane is read by itself, which takes over ten times as long for a word.
test "whatever the words, no more than a few true readings stall in a run" (seed: u64) {
  var rng = random.new(seed)
  words = plain.any_words(edit rng)
  code = Code.of(words)
  data = List.filled_by(400, _ => words[rng.below(words.size)].symbol)
  bits = plain.encode(words, data)
  bytes = plain.to_bytes(bits)
  reader = Reader.new(code, Stream { bytes, bit_count: bits.size }, any_style(words, edit rng))
  boundaries = plain.read_from(words, bits).boundaries

  room = data.size + spare_room
  blank = if reader.style is :streaks(common) { common.symbol } else { 0 }
  var lanes = Lanes.new(), output = List.filled(lane_count * room + line_size, blank)
  for k in 0..lane_count {
    lanes.set(k, Lane { at: boundaries[k], limit: bits.size, to: k * room })
  }

  for _ in 0..3 {
    expect lanes.read_run(reader, edit output, proof_only([])).count_ones() <= 4
  }

  for k in 0..lane_count {
    count = lanes.get(k).to - k * room
    expect lanes.get(k).at == boundaries[k + count]
    expect output.chunk(k, room)[..count] == data[k..k + count]
  }
}
