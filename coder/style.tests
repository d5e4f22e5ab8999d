import ./plain

fn style_of(spellings: [Str], bits: Str) -> Style {
  bytes = plain.to_bytes(bits.repeat((1 << 15) / bits.size))
  style_for(Code.of(plain.lettered(spellings)), Stream { bytes, bit_count: 8 * bytes.size })
}

test "the style depends on the stream, and not only on its code" {
  spellings: List<Str> = ["1", "01", "00000001"]
  expect style_of(spellings, "00000001") == :pairs
  expect style_of(spellings, "1011") == :fours
  expect style_of(spellings, "1111111111111101") == :streaks(plain.lettered(["1"])[0])
}

test "rows that only begin with a streak aren't read as streaks" {
  expect style_of(["1", "00000001"], "1".repeat(64) + "00000001".repeat(248)) == :pairs
}
