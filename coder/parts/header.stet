// Reads the header of packed data that arrives in parts.

import ../code { Code, Word }
import ../packed {
  Counts, Damaged, TableReader, bad_table_dooms, body_of, body_start, counts_in, ends_in_header,
  find_body, is_doomed, is_header, magic, table_runs_on, table_start, words_agree, words_fit,
}

// No header is larger than this, even one that says it has more words than a code can.
const max_size = body_start + table_start + 9 * (1 << 16)

pub type Header {
  pub readonly bytes: List<u8>,
  // The end of those bytes, which the checksum covers.
  pub readonly description: List<u8>,
  // The old format has none.
  pub readonly checksum: u64?,
  pub readonly counts: Counts,
  pub readonly code: Code,
  pub readonly words: ProofOnly<List<Word>>,
}
  claim is_header(@bytes, @checksum, @counts, @words) and @description == body_of(@bytes)
  claim @words.size < 1 << 16 and Code.of(@words) returns made and identical(made, @code)

// It keeps the words that it has read, so that a long table in small parts is only read once.
pub type HeaderReader { pub readonly bytes: List<u8> = [], table: TableReader }

// Whether it needs another part.
pub spec fn HeaderReader.is_waiting(self) -> Bool { ends_in_header(@bytes, @table.words) }

pub fn HeaderReader.new() -> HeaderReader {
  claim result.is_waiting() and result.bytes == []

  HeaderReader { table: TableReader.new() }
}

// Returns the header if this part completes it. It only fails if no later part could help.
pub fn HeaderReader.add(edit self, part: [u8]) -> Header? fails Damaged {
  spec input = old @bytes + part

  proved require @is_waiting()

  claim if fails Damaged(damage) {
    damage is :not_packed | :bad_code and is_doomed(input, damage)
  }

  claim if succeeds {
    if result is some(header) {
      header.bytes.is_prefix_of(input) and header.bytes.size > old @bytes.size
    } else {
      @is_waiting() and @bytes == input
    }
  }

  claim never panics
  claim terminates

  @bytes.extend(part.first_items(max_size))
  if @bytes.size < magic.size { return none }
  (body, checksum) = find_body(@bytes) catch :wrong_size { return none }
  @table.read(body) catch damage {
    if damage is :wrong_size { return none }
    proof bad_table_dooms(@bytes, @table.words)
    fail damage
  }

  description = body[..@table.end]
  proof {
    table_runs_on(old @bytes, old @table.words, @bytes, @table.words)
    words_fit(body, @table.words)
    bad_table_dooms(@bytes, @table.words)
    words_agree(body, description, @table.words)
  }

  code = @table.code()
  bytes = @bytes[..@bytes.size - body.size + description.size]
  prove body_of(bytes) == description
  Header {
    bytes,
    description,
    checksum,
    counts: counts_in(body),
    code,
    words: proof_only(@table.words),
  }
}

// What's wrong with data that ends here, before its header does.
pub fn HeaderReader.damage_at_end(self) -> Damaged {
  if @bytes.size < magic.size { :not_packed } else { :wrong_size }
}
