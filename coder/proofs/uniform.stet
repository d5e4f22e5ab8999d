part of uniform

spec fn has_word(code: Code, bits: Int, length: Int) -> Bool {
  any word in code.words { word.bits == bits and word.length == length }
}

spec fn has_every_word(code: Code, length: Width) -> Bool {
  every bits in 0..1 << length { has_word(code, bits, length) }
}

// No word is there twice, so if one were missing there would be too few.
proof fn count_covers_all(code: Code, length: Width) {
  require code.words.count(word => word.length == length) == 1 << length
  claim has_every_word(code, length)
  claim every word in code.words { word.length == length }

  prove every bits in 0..1 << length { has_word(code, bits, length) } by {
    if not has_word(code, bits, length) { counts_below(code, length, bits, 1 << length) }
  }

  prove every word in code.words { word.length == length } by {
    word_for_window(code, length, word.aligned())
    aligned_begins(word)
    if code.words.first_where(other => other.length == length and other.begins(word.aligned()))
        is some(other) {
      only_one_begins(code, word, other, word.aligned())
    }
  }
}

proof fn counts_below(code: Code, length: Width, missing: Int, end: Int) {
  require missing >= 0, end >= 0, not has_word(code, missing, length)
  claim code.words.count(word => word.length == length and word.bits < end)
    <= end - Int(missing < end)
  decreases end

  if end > 0 {
    counts_below(code, length, missing, end - 1)
    counts_one(code, length, end - 1, code.words.size)
    prove code.words.count(word => word.length == length and word.bits < end)
      == code.words.count(word => word.length == length and word.bits < end - 1)
        + code.words.count(word => word.length == length and word.bits == end - 1)
  }
}

proof fn counts_one(code: Code, length: Width, bits: Int, size: Int) {
  require 0 <= size <= code.words.size
  claim code.words[..size].count(word => word.length == length and word.bits == bits) <= 1
  decreases size

  if size > 0 { counts_one(code, length, bits, size - 1) }
}

proof fn word_for_window(code: Code, length: Width, window: u64) {
  require has_every_word(code, length)
  claim any word in code.words { word.length == length and word.begins(window) }

  prove window >> (64 - length) < 1 << length
}

spec fn bits_at(stream: Stream, at: Int, length: Width) -> u8 {
  if 0 <= at <= stream.bit_count { u8.wrap(stream.window(at) >> (64 - length)) } else { 0 }
}

proof fn finds_word(uniform: Uniform, code: Code, stream: Stream, from: Size, number: Int) {
  spec at = from + number * uniform.length

  require uniform.is_for(code), number >= 0, at + uniform.length <= stream.bit_count

  claim code.word_at(stream, at) is some(word)
    and word.length == uniform.length
    and word.symbol == uniform.symbol_at(stream, from, number)

  window = stream.window(at)
  word_for_window(code, uniform.length, window)
  if code.words.first_where(word => word.begins(window)) is some(word) {
    window_has_word(word, stream, at, window, 57)
  }
}

proof fn steps_evenly(uniform: Uniform, code: Code, stream: Stream, from: Size, count: Int) {
  require uniform.is_for(code), count >= 0, from + count * uniform.length <= stream.bit_count
  claim position_after(code, stream, from, count) == from + count * uniform.length
  decreases count

  if count > 0 {
    steps_evenly(uniform, code, stream, from, count - 1)
    finds_word(uniform, code, stream, from, count - 1)
  }
}

// What `Uniform.read` makes of the eight words at the top of a window.
spec fn spread(window: u64, length: Width) -> u64 {
  opaque
  fours = halved(window >> (64 - 8 * length), 4 * length, (u64(1) << (4 * length)) - 1, 32)
  twos = halved(fours, 2 * length, ((u64(1) << (2 * length)) - 1) * 0x1_0000_0001, 16)
  halved(twos, length, ((u64(1) << length) - 1) * 0x1_0001_0001_0001, 8)
}

proof fn spread_has_word(window: u64, length: Width, i: Int) {
  require 0 <= i < 8
  claim byte_in(spread(window, length), i) == u8.wrap((window <<% (i * length)) >> (64 - length))
}

// The group's first word has this number, and starts at byte `start`.
proof fn group_has_symbol(
  uniform: Uniform,
  stream: Stream,
  from: Size,
  number: Int,
  start: Int,
  window: u64,
  i: Int,
) {
  spec length = uniform.length

  require 0 <= i < 8, 0 <= start <= stream.bytes.size - 8, 8 * start == from + number * length
  require from + (number + i + 1) * length <= stream.bit_count,
    window == stream.bytes.load_be64(start)

  claim uniform.symbols.get(byte_in(spread(window, length), i))
    == uniform.symbol_at(stream, from, number + i)

  at = from + (number + i) * length
  prove 0 <= i * length <= 64 - length
  spread_has_word(window, length, i)
  shift_shows_rest(window, stream.bytes, 8 * start, 64, i * length)
  shows_alike(stream.window(at), window <<% (i * length), stream.bytes, at, 57, length)
}
