// Reads the header of packed data that arrives in parts.

import ../code { Code, Word }
import ../packed {
  Counts, Damaged, body_start, counts_in, find_body, fixed_size, magic, parse_word,
}

// No header is larger than this, even one that says it has more words than a code can.
const max_size = body_start + fixed_size + 9 * (1 << 16)

pub data Header {
  // The old format has none.
  checksum: u64?,
  counts: Counts,
  code: Code,
  // What the header has of the body.
  body: List<u8>,
  // How much it took of the part that completed it.
  taken: Size,
}

// It keeps the words that it has read, so that a long table in small parts is only read once.
pub type HeaderReader { bytes: List<u8> = [], words: List<Word> = [], words_end: Size = fixed_size }

pub fn HeaderReader.new() -> HeaderReader { HeaderReader {} }

// Returns the header if this part completes it. It only fails if no later part could help.
pub fn HeaderReader.add(edit self, part: [u8]) -> Header? fails Damaged {
  earlier = @bytes.size
  @bytes.extend(part.first_items(max_size))
  if @bytes.size < magic.size { return none }
  (body, checksum) = find_body(@bytes) catch :wrong_size { return none }
  if body.size < fixed_size { return none }
  counts = counts_in(body)
  while @words.size < counts.words {
    word = parse_word(body, @words_end) catch :wrong_size { return none }
    @words.push(word)
    @words_end += 2 + word.length.ceil_div(8)
  }

  code = Code.of(@words) catch _ { fail :bad_code }
  size = @bytes.size - body.size + @words_end
  Header { checksum, counts, code, body: body[..@words_end], taken: size - earlier }
}

// What's wrong with data that ends here, before its header does.
pub fn HeaderReader.damage_at_end(self) -> Damaged {
  if @bytes.size < magic.size { :not_packed } else { :wrong_size }
}
