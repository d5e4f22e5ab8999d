import random
import ./plain

fn style_of(spellings: [Str], bits: Str) -> Style {
  bytes = plain.to_bytes(bits.repeat((1 << 15) / bits.size))
  style_for(Code.of(plain.lettered(spellings)), Stream { bytes, bit_count: 8 * bytes.size })
}

test "the style depends on the stream, and not only on its code" {
  spellings: List<Str> = ["1", "01", "00000001"]
  expect style_of(spellings, "00000001") == :pairs
  expect style_of(spellings, "1011") == :fours
  expect style_of(spellings, "1111111111111101") == :streaks(plain.lettered(["1"])[0])
}

test "rows that only begin with a streak aren't read as streaks" {
  expect style_of(["1", "00000001"], "1".repeat(64) + "00000001".repeat(248)) == :pairs
}

test "the style suits most of a stream, whatever its rows begin with" (seed: u64) {
  var rng = random.new(seed)
  row_bits = 1 << rng.between(13, 16)
  (streak, dense) = (List.filled(row_bits / 8, u8(0xFF)), List.filled(row_bits / 8, u8(1)))
  code = Code.of(plain.lettered(["1", "00000001"]))
  streaks = Style.streaks(code.words[1])
  for (head, rest, expected) in [(streak, dense, Style.pairs), (dense, streak, streaks)] {
    size = rng.below(40)
    bytes = (head[..size] + rest[size..]).repeat(256 * rng.between(1, 3))
    expect style_for(code, Stream { bytes, bit_count: 8 * bytes.size }) == expected
  }
}

test "the style goes by readings that start where a boundary could be" {
  // From an odd bit, this stream would seem to be all long words.
  bytes = List.filled(1 << 19, u8(0b0101_0101))
  code = Code.of(plain.lettered(["01", "10".repeat(28)[..]]))
  expect style_for(code, Stream { bytes, bit_count: 8 * bytes.size }) == :fours
}
