// Keeps a stream together with its code, as bytes that can be saved. Numbers are big-endian.
//
//   4 bytes   "SDA2"
//   8 bytes   the checksum of the body, which is all that follows (see checksum.stet)
//   8 bytes   how many symbols the stream has
//   8 bytes   how many bits it has
//   2 bytes   how many words the code has
//   for each word, its symbol in a byte, its length in a byte, and its bits in as few whole bytes as
//     that length takes
//   the rest  the stream, padded to a whole byte
//
// The *header* is all that comes before the stream. The part of it that's in the body, which is the
// three counts and the table of words, is the stream's *description*.
//
// Its size depends only on the words' lengths, so choosing for recovery doesn't change it. There's
// no index.
//
// The old format, which is only read, is "ANY1" and then the same body, with no checksum.

part proofs/packed, proofs/header

import ./checksum { checksum, checksum_shows_change, plain_checksum }
import ./code { Code, Length, Word, is_acceptable }
import ./decoder
import ./encoder { MissingWord }
import ./outcome { NoRoom, NoWord }
import ./plan { Plan, Threads }
import ./reading { read_from }
import ./stream { Stream }
import ./writing {
  bits_for, first_missing, is_packed, order_is_ignored, packs_one_way, reads_back, zeros,
}

// These differ at every byte, so that a little damage can't make one format pass for the other.
pub const magic = "SDA2"
const old_magic = "ANY1"

pub const body_start = 12

// Where a body's table of words starts.
pub const table_start = 18

// Every way of unpacking gives the first failure that it meets in these steps:
//
//   1. `find_body`     not_packed, or wrong_size
//   2. `TableReader`   wrong_size or bad_code at the first word that's either, and then bad_code
//   3. `check_counts`  wrong_size, and then wrong_count if the bits couldn't hold so many symbols
//   4. `judge`         no_word, wrong_count, and then wrong_checksum
pub type Damaged =
  | not_packed      // It doesn't begin as packed data does.
  | wrong_size      // It's cut short, or has bytes after the stream.
  | bad_code        // Its words aren't a prefix code.
  | no_word(Size)   // No whole word starts at this bit of the stream.
  | wrong_count     // The stream doesn't have as many symbols as the header says.
  | wrong_checksum  // It has none of those faults, but isn't what was packed.

pub Damaged is Shown {
  fn text(self) -> Text {
    match self {
      :not_packed => "this isn't packed data"
      :wrong_size => "the data is cut short, or has extra bytes at its end"
      :bad_code => "the data's words aren't a prefix code"
      :no_word(at) => NoWord { at }.text()
      :wrong_count => "the stream doesn't have as many symbols as its header says"
      :wrong_checksum => "the data's checksum doesn't match"
    }
  }
}

// Whether these bytes are the data, packed with this code in the format above.
pub spec fn is_packing(bytes: [u8], code: Code, data: [u8]) -> Bool {
  opaque
  bytes.starts_with(magic)
    and bytes.size >= body_start
    and bytes.load_be64(magic.size) == plain_checksum(bytes[body_start..])
    and is_body(bytes[body_start..], code, data)
}

// The same, in the old format.
pub spec fn is_old_packing(bytes: [u8], code: Code, data: [u8]) -> Bool {
  bytes.starts_with(old_magic) and is_body(bytes[old_magic.size..], code, data)
}

spec fn is_body(body: [u8], code: Code, data: [u8]) -> Bool {
  opaque
  bits = bits_for(code, data)
  is_described(body, code.words, data.size, bits.size)
    and first_missing(code, data) is none
    and is_packed(body[table_end(code.words)..], bits)
}

pub fn pack(code: Code, data: [u8]) -> List<u8> fails MissingWord {
  claim if first_missing(code, data) is some(first) {
    fails MissingWord(missing) and missing.symbol == first
  } else {
    succeeds and is_packing(result, code, data)
  }

  stream_start = header_size(code)
  var (bytes, bit_count) = encoder.encode_after(8 * stream_start, code, data)
  spec encoded = bytes
  description = describe(code, data.size, bit_count)
  bytes[body_start..stream_start].copy_from(description)
  proof {
    stream_is_kept(bytes[stream_start..], encoded, stream_start, bits_for(code, data))
    makes_body(bytes[body_start..], description, bytes[stream_start..], code, data)
  }

  seal(edit bytes)
  bytes
}

pub fn header_size(code: Code) -> Size {
  claim result == body_start + table_end(code.words) and result <= 4096
  claim never panics

  proof is_acceptable(code)
  body_start + table_start + code.words.sum(word => word_size(word.length))
}

// How many bytes of the table a word takes.
fn word_size(length: Length) -> Size { 2 + length.ceil_div(8) }

// Returns the counts and the table of words.
pub fn describe(code: Code, symbol_count: Size, bit_count: Size) -> List<u8> {
  claim is_description(result, code, symbol_count, bit_count)
  claim never panics

  proof is_acceptable(code)
  words = words_in_bytes(code.words)
  var bytes = List.filled(table_start + words.size, u8(0))
  bytes.store_be64(0, u64(symbol_count))
  bytes.store_be64(8, u64(bit_count))
  bytes.store_be16(16, u16(code.words.size))
  bytes[table_start..].copy_from(words)
  proof words_move(bytes, words, code.words)
  bytes
}

// Fills in what comes before the body. Like encoding, it uses every core.
fn seal(edit bytes: [u8]) {
  proved require bytes.size >= body_start
  claim bytes[body_start..] == (old bytes)[body_start..]
  claim bytes.starts_with(magic)
    and bytes.load_be64(magic.size) == plain_checksum(bytes[body_start..])

  sum = checksum(bytes[body_start..], threads: Int.max_value())
  bytes[..magic.size].copy_from(magic)
  bytes.store_be64(magic.size, sum)
}

fn words_in_bytes(words: [Word]) -> List<u8> {
  claim result.size == size_of(words) and has_words(result, 0, words)
  claim result.size <= 9 * words.size

  var bytes = List<u8>()
  for i, word in words {
    spec before = bytes
    bytes.extend([word.symbol, u8(word.length)])
    bytes.extend(word.bits.be_bytes().last_items(word_size(word.length) - 2))
    proof adds_a_word(bytes, before, words[..i], word)
  }

  bytes
}

pub fn unpack(bytes: [u8], threads: Threads) -> List<u8> fails Damaged {
  // Neither the result nor the failure depends on the threads.
  claim if unpack_plainly(bytes) returns data { succeeds and result == data }
  claim if unpack_plainly(bytes) fails damage { fails Damaged(found) and found == damage }

  opened = Opened.of(bytes, threads)
  var data = opened.plan.new_output(opened.contents.symbol_count)
  judge(opened.stated(), opened.decode_into(edit data), () => opened.is_changed())
  data
}

pub fn unpack_into(bytes: [u8], edit output: [u8], threads: Threads) -> Size
    fails Damaged | NoRoom {
  claim if unpack_plainly(bytes) fails damage { fails Damaged(found) and found == damage }
  claim if unpack_plainly(bytes) returns data {
    if data.size > output.size {
      fails NoRoom(short) and short.needed == data.size and output == old output
    } else {
      succeeds and result == data.size and output == data + (old output)[data.size..]
    }
  }

  claim every i, byte in output {
    byte == (old output)[i] or byte == trusted_symbols(bytes).get(i)
  }

  opened = Opened.of(bytes, threads)
  needed = opened.contents.symbol_count

  // The checksum is worked out first, so that damaged data never reaches the caller's memory. The
  // stream is read even if none of it can be kept, since a fault in it decides the failure.
  is_changed = opened.is_changed()
  kept = if is_changed or needed > output.size { 0 } else { needed }
  judge(opened.stated(), opened.decode_into(edit output[..kept]), () => is_changed)
  if needed > output.size { fail NoRoom { needed } }
  needed
}

// How long a stream is, or how far a reading of it got.
pub data Extent { symbols: Size, bits: Size }

// Fails unless the stream was read just as the header stated, and matches the checksum. That comes
// last, since each of the other failures says more about the damage.
pub inline fn judge(stated: Extent, found: Extent, is_changed: fn() -> Bool) fails Damaged {
  if found.bits != stated.bits { fail :no_word(found.bits) }
  if found.symbols != stated.symbols { fail :wrong_count }
  if is_changed() { fail :wrong_checksum }
}

// Whole packed data with nothing wrong in its header, and the plan for decoding its stream.
type Opened { body: [u8], stated_checksum: u64?, contents: Contents, plan: Plan }
  claim @plan.suits(@contents.code)

fn Opened.of(bytes: [u8], threads: Threads) -> Opened fails Damaged {
  (body, stated_checksum) = find_body(bytes)
  contents = parse(body)
  plan = Plan.of(contents.code, contents.stream, threads)
  Opened { body, stated_checksum, contents, plan }
}

fn Opened.stated(self) -> Extent {
  Extent { symbols: @contents.symbol_count, bits: @contents.stream.bit_count }
}

fn Opened.is_changed(self) -> Bool {
  @stated_checksum is some(stated) and stated != checksum(@body, @plan.threads)
}

// Reads the stream, and fills `output` with its symbols if that has room for them all. If it stops
// before the end, the result has no count of symbols.
fn Opened.decode_into(self, edit output: [u8]) -> Extent {
  spec plain = read_from(@contents.code, @contents.stream, 0)

  claim result.bits == plain.end
  claim if plain.end == @contents.stream.bit_count {
    result.symbols == plain.symbols.size
      and (output.size < plain.symbols.size or plain.symbols.is_prefix_of(output))
  }

  claim every i, byte in output { byte == (old output)[i] or byte == plain.symbols.get(i) }

  Contents { code, stream, .. } = @contents
  symbols = decoder.decode_into(code, stream, edit output, @plan).symbol_count catch e {
    match e {
      NoWord(stuck) => return Extent { symbols: 0, bits: stuck.at }
      NoRoom(short) => short.needed
    }
  }

  Extent { symbols, bits: stream.bit_count }
}

// What one plain reading makes of packed bytes.
pub spec fn unpack_plainly(bytes: [u8]) -> [u8] fails Damaged {
  (body, stated_checksum) = find_body(bytes)
  contents = parse(body)
  plain = read_from(contents.code, contents.stream, 0)
  if plain.end != contents.stream.bit_count { fail :no_word(plain.end) }
  if plain.symbols.size != contents.symbol_count { fail :wrong_count }
  if stated_checksum is some(stated) and stated != plain_checksum(body) { fail :wrong_checksum }
  plain.symbols
}

// All that may reach a caller's memory, even if unpacking fails. That's the plain reading, up to
// the header's count, and is nothing if the header is bad or the checksum doesn't match.
pub spec fn trusted_symbols(bytes: [u8]) -> [u8] {
  (body, stated_checksum) = find_body(bytes) catch _ { return [] }
  if stated_checksum is some(stated) and stated != plain_checksum(body) { return [] }
  contents = parse(body) catch _ { return [] }
  read_from(contents.code, contents.stream, 0).symbols.first_items(contents.symbol_count)
}

pub proof fn packing_unpacks(bytes: [u8], code: Code, data: [u8]) {
  require bytes.size <= 1 << 48, is_packing(bytes, code, data) or is_old_packing(bytes, code, data)
  claim unpack_plainly(bytes) == data

  body = if is_packing(bytes, code, data) { bytes[body_start..] } else { bytes[old_magic.size..] }
  count_is_possible(code, data)
  prove is_body_for(body, code, data.size, bits_for(code, data).size)
  if parse(body) returns contents {
    order_is_ignored(contents.code, code, data)
    reads_back(contents.stream, contents.code, data)
  }
}

// A header and a stream that were made apart are a packing.
pub proof fn makes_packing(header: [u8], description: [u8], stream: [u8], code: Code, data: [u8]) {
  spec bits = bits_for(code, data)

  require header == magic.bytes + plain_checksum(description + stream).be_bytes() + description
  require is_description(description, code, data.size, bits.size), first_missing(code, data) is none
  require stream.size == bits.size.ceil_div(8), is_packed(stream, bits)

  claim is_packing(header + stream, code, data)

  makes_body(description + stream, description, stream, code, data)
}

// The format leaves no choice of bytes.
pub proof fn has_one_packing(a: [u8], b: [u8], code: Code, data: [u8]) {
  require is_packing(a, code, data), is_packing(b, code, data)
  claim a == b

  has_one_body(a[body_start..], b[body_start..], code, data)
}

pub proof fn change_is_noticed(bytes: [u8], code: Code, data: [u8], at: Int, byte: u8) {
  spec changed = bytes.with_item_at(at, byte)

  require bytes.size <= 1 << 48, is_packing(bytes, code, data)
  require 0 <= at < bytes.size, byte != bytes[at]

  claim unpack_plainly(changed) fails Damaged(_)
  claim trusted_symbols(changed) == []

  if at >= body_start {
    checksum_shows_change(bytes[body_start..], at - body_start, byte)
  } else {
    prove changed[body_start..] == bytes[body_start..]
  }
}

// Returns the body, and the checksum that it should have. The old format has none.
pub fn find_body(bytes: [u8]) -> ([u8], u64?) fails Damaged {
  if bytes.strip_prefix(old_magic) is some(body) { return (body, none) }
  if not bytes.starts_with(magic) { fail :not_packed }
  if bytes.size < body_start { fail :wrong_size }
  (bytes[body_start..], bytes.load_be64(magic.size))
}

type Contents { code: Code, stream: Stream, symbol_count: Size }

fn parse(body: [u8]) -> Contents fails Damaged {
  claim never panics

  // A small input can't fill the caller's memory.
  claim if succeeds { result.symbol_count <= 8 * body.size }

  // A header that `pack` could have written is read back.
  claim every code: Code {
    every symbol_count: Size {
      every bit_count: Size {
        if is_body_for(body, code, symbol_count, bit_count) {
          succeeds
            and is_permutation(result.code.words, code.words)
            and result.symbol_count == symbol_count
            and result.stream.bit_count == bit_count
            and result.stream.bytes == body[table_end(code.words)..]
        }
      }
    }
  }

  var table = TableReader.new()
  table.read(body)
  prove every code: Code {
    if has_code(body, code.words) { table.words == code.words and can_be_accepted(table.words) }
  } by {
    is_acceptable(code)
  }

  code = table.code()
  prove every other: Code {
    every symbol_count: Size {
      every bit_count: Size {
        if is_body_for(body, other, symbol_count, bit_count) {
          symbol_count <= code.most_symbols(bit_count)
        }
      }
    }
  }

  stated = check_counts(counts_in(body), code, body.size - table.end)
  stream = Stream { bytes: body[table.end..], bit_count: stated.bits }
  Contents { code, stream, symbol_count: stated.symbols }
}

// How many symbols and bits a header says that its stream has, and how many words its code has.
pub data Counts { symbols: u64, bits: u64, words: u16 }

pub fn counts_in(body: [u8]) -> Counts {
  require body.size >= table_start

  Counts { symbols: body.load_be64(0), bits: body.load_be64(8), words: body.load_be16(16) }
}

// Returns the counts of symbols and of bits, if a stream of this many bytes could have them.
pub fn check_counts(stated: Counts, code: Code, stream_size: Size) -> Extent fails Damaged {
  bit_count = Size.of(stated.bits) else fail :wrong_size
  if bit_count.ceil_div(8) != stream_size { fail :wrong_size }

  // Memory is set aside by this count, so it's checked against the bits that are really there.
  symbol_count = Size.of(stated.symbols) else fail :wrong_count
  if symbol_count > code.most_symbols(bit_count) { fail :wrong_count }
  Extent { symbols: symbol_count, bits: bit_count }
}

// The words that have been read from a body's table, and where in the body they end.
pub type TableReader { pub readonly words: List<Word>, pub readonly end: Size }
  claim @end == table_end(@words)

pub fn TableReader.new() -> TableReader { TableReader { words: [], end: table_start } }

// Reads the rest of the table. After `wrong_size`, it can go on when there's more of the body.
pub fn TableReader.read(edit self, body: [u8]) fails Damaged {
  proved require @words.is_empty() or begins_table(body, @words)
  claim (old @words).is_prefix_of(@words)
  claim if succeeds {
    has_code(body, @words) and @end <= body.size
  } else if body.size < table_start {
    fails :wrong_size and @words.is_empty()
  } else {
    begins_table(body, @words)
      and if is_cut_short(body, @end) {
        fails :wrong_size
      } else {
        fails :bad_code and is_impossible(body, @end)
      }
  }

  // A whole table is read back, and otherwise its first word that's cut short or impossible decides
  // the failure.
  claim every written: List<Word> {
    if has_code(body, written) { succeeds and @words == written }
  }

  claim every start: List<Word> {
    if begins_table(body, start) {
      (if is_cut_short(body, table_end(start)) { fails :wrong_size })
        and if is_impossible(body, table_end(start)) { fails :bad_code }
    }
  }

  claim never panics
  claim terminates

  if body.size < table_start { fail :wrong_size }
  count = counts_in(body).words
  while @words.size < count {
    decreases Int(count) - @words.size

    proof has_one_reading(body, @words)
    word = parse_word(body, @end)
    @words.push(word)
    @end += word_size(word.length)
  }

  proof has_one_reading(body, @words)
}

pub fn TableReader.code(self) -> Code fails Damaged {
  Code.of(@words) catch _ { fail :bad_code }
}

fn parse_word(bytes: [u8], at: Size) -> Word fails Damaged {
  claim never panics
  claim if succeeds { has_word(bytes, at, result) }
  claim every word: Word {
    if has_word(bytes, at, word) { succeeds and result == word }
  }

  claim if is_cut_short(bytes, at) {
    fails :wrong_size
  } else if is_impossible(bytes, at) {
    fails :bad_code
  } else {
    succeeds
  }

  [symbol, stated_length] = bytes.slice(at, at + 2) else fail :wrong_size
  length = Length.of(stated_length) else fail :bad_code
  spelling = bytes.slice(at + 2, at + word_size(length)) else fail :wrong_size
  var bits = u64(0)
  for i, byte in spelling {
    invariant bits == big_endian(spelling[..i]) and bits < 1 << (8 * i)

    bits = (bits <<% 8) | byte
  }

  if bits >> length != 0 { fail :bad_code }
  Word { symbol, bits, length }
}
