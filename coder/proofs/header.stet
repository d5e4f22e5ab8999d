// What the first bytes of packed data say about the whole, whatever follows them.

part of packed

// Whether the bytes end before the word at `at` does, and before it's seen to be impossible.
spec fn is_cut_short(bytes: [u8], at: Int) -> Bool {
  length = bytes.get(at + 1) else return true
  1 <= length <= 56 and at + 2 + Int(length).ceil_div(8) > bytes.size
}

spec fn is_impossible(bytes: [u8], at: Int) -> Bool {
  length = bytes.get(at + 1) else return false
  end = at + 2 + Int(length).ceil_div(8)
  not (1 <= length <= 56)
    or (end <= bytes.size and big_endian(bytes[at + 2..end]) >= 1 << Int(length))
}

spec fn is_unreadable(bytes: [u8], at: Int) -> Bool {
  is_cut_short(bytes, at) or is_impossible(bytes, at)
}

// Whether a body's table has these words and then more.
spec fn begins_table(body: [u8], words: [Word]) -> Bool {
  body.size >= fixed_size and words.size < body.load_be16(16) and has_words(body, fixed_size, words)
}

pub spec fn has_magic(bytes: [u8]) -> Bool {
  bytes.starts_with(magic) or bytes.starts_with(old_magic)
}

pub spec fn body_of(bytes: [u8]) -> [u8] {
  bytes[min(bytes.size, if bytes.starts_with(old_magic) { old_magic.size } else { body_start })..]
}

// Whether the bytes end inside a header that has these words so far, and nothing wrong with it yet.
pub spec fn ends_in_header(bytes: [u8], words: [Word]) -> Bool {
  body = body_of(bytes)
  (bytes.size < magic.size or has_magic(bytes))
    and if body.size < fixed_size {
      words.size == 0
    } else {
      begins_table(body, words) and is_cut_short(body, header_size(words))
    }
}

// Whether the bytes are just a header, which says these things.
pub spec fn is_header(bytes: [u8], stated_checksum: u64?, counts: Counts, words: [Word]) -> Bool {
  body = body_of(bytes)
  has_magic(bytes)
    and has_code(body, words)
    and body.size == header_size(words)
    and counts.symbols == body.load_be64(0)
    and counts.bits == body.load_be64(8)
    and stated_checksum
      == if bytes.starts_with(old_magic) { none } else { bytes.load_be64(magic.size) }
}

// Whether all data that begins with these bytes has this damage.
pub spec fn is_doomed(bytes: [u8], damage: Damaged) -> Bool {
  every whole: List<u8> {
    if bytes.is_prefix_of(whole) {
      unpack_plainly(whole) fails Damaged(found) and found == damage
    }
  }
}

// Words are read alike from any bytes that agree as far as the words go.
pub proof fn words_agree(a: [u8], b: [u8], words: [Word]) {
  spec end = header_size(words)

  require has_words(a, fixed_size, words), end <= min(a.size, b.size), a[..end] == b[..end]

  claim has_words(b, fixed_size, words)
}

pub proof fn words_fit(body: [u8], words: [Word]) {
  require has_words(body, fixed_size, words), body.size >= fixed_size
  claim header_size(words) <= min(body.size, fixed_size + 9 * words.size)
}

// More bytes don't change what the first ones say.
proof fn header_stays(bytes: [u8], longer: [u8], words: [Word]) {
  spec body = body_of(bytes)

  require bytes.is_prefix_of(longer),
    has_magic(bytes),
    body.size >= fixed_size,
    has_words(body, fixed_size, words)

  claim has_magic(longer) and longer.starts_with(old_magic) == bytes.starts_with(old_magic)
  claim body_of(longer) == body + longer[bytes.size..]
    and has_words(body_of(longer), fixed_size, words)
}

pub proof fn bad_table_dooms(bytes: [u8], words: List<Word>) {
  spec body = body_of(bytes)

  require has_magic(bytes), body.size >= fixed_size, has_words(body, fixed_size, words)

  claim if (begins_table(body, words) and is_impossible(body, header_size(words)))
      or (has_code(body, words) and Code.of(words) fails _) {
    is_doomed(bytes, :bad_code)
  } by {
    prove every whole: List<u8> {
      if bytes.is_prefix_of(whole) { unpack_plainly(whole) fails Damaged.bad_code }
    } by {
      header_stays(bytes, whole, words)
    }
  }
}

// What's made of the stream that follows a header.
pub proof fn stream_is_judged(
  header: [u8],
  stated_checksum: u64?,
  counts: Counts,
  words: List<Word>,
  code: Code,
  stream: [u8],
) {
  spec bytes = header + stream

  require bytes.size <= 1 << 48, is_header(header, stated_checksum, counts, words)
  require Code.of(words) returns made and identical(made, code)

  claim find_body(bytes) returns found
    and found.0 == body_of(header) + stream
    and found.1 == stated_checksum
  claim if check_counts(counts, code, stream.size) fails damage {
    parse(body_of(header) + stream) fails Damaged(found) and found == damage
  }

  claim if check_counts(counts, code, stream.size) returns checked {
    parse(body_of(header) + stream) returns contents
      and identical(contents.code, code)
      and contents.symbol_count == checked.0
      and contents.stream.bit_count == checked.1
      and contents.stream.bytes == stream
  }

  header_stays(header, bytes, words)
  prove has_code(body_of(bytes), words)
}
