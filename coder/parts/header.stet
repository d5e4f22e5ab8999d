// Reads the header of packed data that arrives in parts.

import ../code { Code, Word }
import ../packed {
  Counts, Damaged, bad_table_dooms, body_of, body_start, counts_in, ends_in_header, find_body,
  fixed_size, has_words, header_size, is_doomed, is_header, magic, parse_word, words_agree,
  words_fit,
}

// No header is larger than this, even one that says it has more words than a code can.
const max_size = body_start + fixed_size + 9 * (1 << 16)

pub type Header {
  pub readonly bytes: List<u8>,
  // What it has of the body.
  pub readonly body: List<u8>,
  // The old format has none.
  pub readonly checksum: u64?,
  pub readonly counts: Counts,
  pub readonly code: Code,
  pub readonly words: ProofOnly<List<Word>>,
}
  claim is_header(@bytes, @checksum, @counts, @words) and @body == body_of(@bytes)
  claim @words.size < 1 << 16 and Code.of(@words) returns made and identical(made, @code)

// It keeps the words that it has read, so that a long table in small parts is only read once.
pub type HeaderReader {
  pub readonly bytes: List<u8> = [],
  pub readonly words: List<Word> = [],
  words_end: Size = fixed_size,
}

// Whether it needs another part.
pub spec fn HeaderReader.is_waiting(self) -> Bool {
  ends_in_header(@bytes, @words) and @words_end == header_size(@words)
}

pub fn HeaderReader.new() -> HeaderReader {
  claim result.is_waiting() and result.bytes == []

  HeaderReader {}
}

// Returns the header if this part completes it. It only fails if no later part could help.
pub fn HeaderReader.add(edit self, part: [u8]) -> Header? fails Damaged {
  spec input = old @bytes + part

  proved require @is_waiting()

  claim if fails Damaged(damage) {
    damage is :not_packed | :bad_code and is_doomed(input, damage)
  }

  claim if succeeds {
    if result is some(header) {
      header.bytes.is_prefix_of(input) and header.bytes.size > old @bytes.size
    } else {
      @is_waiting() and @bytes == input
    }
  }

  claim never panics
  claim terminates

  @bytes.extend(part.first_items(max_size))
  if @bytes.size < magic.size { return none }
  (body, checksum) = find_body(@bytes) catch :wrong_size { return none }
  if body.size < fixed_size { return none }
  counts = counts_in(body)
  body_at = @bytes.size - body.size
  while @words.size < counts.words {
    invariant @words.size <= counts.words
      and has_words(body, fixed_size, @words)
      and @words_end == header_size(@words)
    invariant body_at + @words_end > old @bytes.size
      or (@words == old @words and body_of(old @bytes).size >= fixed_size)
    decreases Int(counts.words) - @words.size

    proof {
      words_fit(body, @words)
      bad_table_dooms(@bytes, @words)
    }

    word = parse_word(body, @words_end) catch :wrong_size { return none }
    @words.push(word)
    @words_end += 2 + word.length.ceil_div(8)
  }

  proof {
    words_fit(body, @words)
    bad_table_dooms(@bytes, @words)
    words_agree(body, body[..@words_end], @words)
  }

  code = Code.of(@words) catch _ { fail :bad_code }
  bytes = @bytes[..body_at + @words_end]
  prove body_of(bytes) == body[..@words_end]
  Header { bytes, body: body[..@words_end], checksum, counts, code, words: proof_only(@words) }
}

// What's wrong with data that ends here, before its header does.
pub fn HeaderReader.damage_at_end(self) -> Damaged {
  if @bytes.size < magic.size { :not_packed } else { :wrong_size }
}
