// What the first bytes of packed data say about the whole, whatever follows them.

part of packed

// Whether the bytes end before the word at `at` does, and before it's seen to be impossible.
spec fn is_cut_short(bytes: [u8], at: Int) -> Bool {
  length = bytes.get(at + 1) else return true
  1 <= length <= 56 and at + 2 + Int(length).ceil_div(8) > bytes.size
}

spec fn is_impossible(bytes: [u8], at: Int) -> Bool {
  length = bytes.get(at + 1) else return false
  end = at + 2 + Int(length).ceil_div(8)
  not (1 <= length <= 56)
    or (end <= bytes.size and big_endian(bytes[at + 2..end]) >= 1 << Int(length))
}

spec fn is_unreadable(bytes: [u8], at: Int) -> Bool {
  is_cut_short(bytes, at) or is_impossible(bytes, at)
}

// Whether a body's table has these words and then more.
pub spec fn begins_table(body: [u8], words: [Word]) -> Bool {
  body.size >= table_start
    and words.size < body.load_be16(16)
    and has_words(body, table_start, words)
}

pub spec fn has_magic(bytes: [u8]) -> Bool {
  bytes.starts_with(magic) or bytes.starts_with(old_magic)
}

pub spec fn body_of(bytes: [u8]) -> [u8] {
  bytes[min(bytes.size, if bytes.starts_with(old_magic) { old_magic.size } else { body_start })..]
}

// Whether the bytes end inside a header that has these words so far, and nothing wrong with it yet.
pub spec fn ends_in_header(bytes: [u8], words: [Word]) -> Bool {
  body = body_of(bytes)
  (bytes.size < magic.size or has_magic(bytes))
    and if body.size < table_start {
      words.size == 0
    } else {
      begins_table(body, words) and is_cut_short(body, table_end(words))
    }
}

// Whether the bytes are just a header, which says these things.
pub spec fn is_header(bytes: [u8], stated_checksum: u64?, counts: Counts, words: [Word]) -> Bool {
  body = body_of(bytes)
  has_magic(bytes)
    and has_code(body, words)
    and body.size == table_end(words)
    and counts.symbols == body.load_be64(0)
    and counts.bits == body.load_be64(8)
    and stated_checksum
      == if bytes.starts_with(old_magic) { none } else { bytes.load_be64(magic.size) }
}

// Whether all data that begins with these bytes has this damage.
pub spec fn is_doomed(bytes: [u8], damage: Damaged) -> Bool {
  every whole: List<u8> {
    if bytes.is_prefix_of(whole) {
      unpack_plainly(whole) fails Damaged(found) and found == damage
    }
  }
}

// Words are read alike from any bytes that agree as far as the words go.
pub proof fn words_agree(a: [u8], b: [u8], words: [Word]) {
  spec end = table_end(words)

  require has_words(a, table_start, words), end <= min(a.size, b.size), a[..end] == b[..end]

  claim has_words(b, table_start, words)
}

pub proof fn words_fit(body: [u8], words: [Word]) {
  require has_words(body, table_start, words), body.size >= table_start
  claim table_end(words) <= min(body.size, table_start + 9 * words.size)
}

proof fn shorter_begins_longer(body: [u8], a: [Word], b: [Word], count: Int) {
  require has_words(body, table_start, a),
    has_words(body, table_start, b),
    0 <= count <= min(a.size, b.size)
  claim a[..count] == b[..count]
  decreases count

  if count > 0 { shorter_begins_longer(body, a, b, count - 1) }
}

proof fn has_next_word(body: [u8], start: [Word], words: [Word]) {
  require has_words(body, table_start, words), start.size < words.size, start == words[..start.size]
  claim has_word(body, table_end(start), words[start.size])
    and not is_unreadable(body, table_end(start))
  claim table_end(start) + 2 + words[start.size].length.ceil_div(8) <= table_end(words)

  prove has_word(body, table_start + size_of(words[..start.size]), words[start.size])
}

// A table ends after any of its bytes that ended inside it.
pub proof fn table_runs_on(before: [u8], start: [Word], bytes: [u8], words: [Word]) {
  require ends_in_header(before, start), before.is_prefix_of(bytes), has_magic(bytes)
  require has_code(body_of(bytes), words), start.is_prefix_of(words)
  claim bytes.size - body_of(bytes).size + table_end(words) > before.size

  if body_of(before).size >= table_start { header_stays(before, bytes, start) }
}

// Any other words that a table begins with are these, or stop at one of them, or go on from them.
proof fn has_one_reading(body: [u8], words: [Word]) {
  require body.size >= table_start, has_words(body, table_start, words)
  claim table_end(words) <= body.size
  claim every other: List<Word> {
    if has_words(body, table_start, other) {
      if other.size < words.size {
        not is_unreadable(body, table_end(other))
      } else if other.size > words.size {
        not is_unreadable(body, table_end(words))
      } else {
        other == words
      }
    }
  } by {
    if has_words(body, table_start, other) {
      shorter_begins_longer(body, words, other, min(words.size, other.size))
      if other.size < words.size { has_next_word(body, other, words) }
      if words.size < other.size { has_next_word(body, words, other) }
    }
  }
}

// More bytes don't change what the first ones say.
proof fn header_stays(bytes: [u8], longer: [u8], words: [Word]) {
  spec body = body_of(bytes)

  require bytes.is_prefix_of(longer),
    has_magic(bytes),
    body.size >= table_start,
    has_words(body, table_start, words)

  claim has_magic(longer) and longer.starts_with(old_magic) == bytes.starts_with(old_magic)
  claim body_of(longer) == body + longer[bytes.size..]
    and has_words(body_of(longer), table_start, words)
}

pub proof fn bad_table_dooms(bytes: [u8], words: List<Word>) {
  spec body = body_of(bytes)

  require has_magic(bytes), body.size >= table_start, has_words(body, table_start, words)

  claim if (begins_table(body, words) and is_impossible(body, table_end(words)))
      or (has_code(body, words) and Code.of(words) fails _) {
    is_doomed(bytes, :bad_code)
  } by {
    prove every whole: List<u8> {
      if bytes.is_prefix_of(whole) { unpack_plainly(whole) fails Damaged.bad_code }
    } by {
      header_stays(bytes, whole, words)
    }
  }
}

// What's made of the stream that follows a header.
pub proof fn stream_is_judged(
  header: [u8],
  stated_checksum: u64?,
  counts: Counts,
  words: List<Word>,
  code: Code,
  stream: [u8],
) {
  spec bytes = header + stream

  require bytes.size <= 1 << 48, is_header(header, stated_checksum, counts, words)
  require Code.of(words) returns made and identical(made, code)

  claim find_body(bytes) returns found
    and found.0 == body_of(header) + stream
    and found.1 == stated_checksum
  claim if check_counts(counts, code, stream.size) fails damage {
    parse(body_of(header) + stream) fails Damaged(found) and found == damage
  }

  claim if check_counts(counts, code, stream.size) returns checked {
    parse(body_of(header) + stream) returns contents
      and identical(contents.code, code)
      and contents.symbol_count == checked.symbols
      and contents.stream.bit_count == checked.bits
      and contents.stream.bytes == stream
  }

  header_stays(header, bytes, words)
  prove has_code(body_of(bytes), words)
}
