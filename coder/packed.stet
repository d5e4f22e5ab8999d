// Keeps a stream together with its code, as bytes that can be saved. Numbers are big-endian.
//
//   4 bytes   "ANY1"
//   8 bytes   how many symbols the stream has
//   8 bytes   how many bits it has
//   2 bytes   how many words the code has
//   for each word, its symbol in a byte, its length in a byte, and its bits in as few whole bytes as
//     that length takes
//   the rest  the stream, padded to a whole byte
//
// The size depends only on the words' lengths, so choosing for recovery doesn't change it. There's
// no index, and no checksum, so a flipped bit can give wrong data.

part proofs/packed

import ./code { Code, Length, Word, is_acceptable }
import ./decoder { NoRoom, NoWord, Threads }
import ./encoder { MissingWord }
import ./reading { read_from }
import ./stream { Stream }
import ./writing { bits_for, first_missing, is_packed, order_is_ignored, reads_back, zeros }

const magic = "ANY1"
const fixed_size = 22

pub type Damaged =
  | not_packed     // It doesn't begin as packed data does.
  | wrong_size     // It's cut short, or has bytes after the stream.
  | bad_code       // Its words aren't a prefix code.
  | no_word(Size)  // No whole word starts at this bit of the stream.
  | wrong_count    // The stream doesn't have as many symbols as the header says.

pub Damaged is Shown {
  fn text(self) -> Text {
    match self {
      :not_packed => "this isn't packed data"
      :wrong_size => "the data is cut short, or has extra bytes at its end"
      :bad_code => "the data's words aren't a prefix code"
      :no_word(at) => NoWord { at }.text()
      :wrong_count => "the stream doesn't have as many symbols as its header says"
    }
  }
}

// Whether these bytes are the data, packed with this code in the format above.
pub spec fn is_packing(bytes: [u8], code: Code, data: [u8]) -> Bool {
  opaque
  bits = bits_for(code, data)
  has_header(bytes, code.words, data.size, bits.size)
    and first_missing(code, data) is none
    and is_packed(bytes[header_size(code.words)..], bits)
}

pub fn pack(code: Code, data: [u8]) -> List<u8> fails MissingWord {
  claim if first_missing(code, data) is some(first) {
    fails MissingWord(missing) and missing.symbol == first
  } else {
    succeeds and is_packing(result, code, data)
  }

  proof is_acceptable(code)
  words = words_in_bytes(code.words)
  var (bytes, bit_count) = encoder.encode_after(fixed_size + words.size, code, data)
  spec encoded = bytes
  bytes[..magic.size].copy_from(magic)
  bytes.store_be64(4, u64(data.size))
  bytes.store_be64(12, u64(bit_count))
  bytes.store_be16(20, u16(code.words.size))
  bytes[fixed_size..fixed_size + words.size].copy_from(words)
  proof {
    words_move(bytes, words, code.words)
    stream_is_kept(bytes, encoded, header_size(code.words), bits_for(code, data))
  }

  bytes
}

fn words_in_bytes(words: [Word]) -> List<u8> {
  claim result.size == size_of(words) and has_words(result, 0, words)
  claim result.size <= 9 * words.size

  var bytes = List<u8>()
  for i, word in words {
    spec before = bytes
    bytes.extend([word.symbol, u8(word.length)])
    bytes.extend(word.bits.be_bytes().last_items(word.length.ceil_div(8)))
    proof adds_a_word(bytes, before, words[..i], word)
  }

  bytes
}

pub fn unpack(bytes: [u8], threads: Threads) -> List<u8> fails Damaged {
  // Neither the result nor the failure depends on the threads.
  claim if unpack_plainly(bytes) returns data { succeeds and result == data }
  claim if unpack_plainly(bytes) fails damage { fails Damaged(found) and found == damage }

  contents = parse(bytes)
  plan = decoder.plan(contents.code, contents.stream, threads)
  var data = List.filled(contents.symbol_count, u8(0))
  if plan.threads > 1 and plan.uniform is none { map_pages(edit data, plan.threads) }
  report = decoder.decode_into(contents.code, contents.stream, edit data, plan) catch e {
    match e {
      NoWord(stuck) => fail :no_word(stuck.at)
      NoRoom(_) => fail :wrong_count
    }
  }

  if report.symbol_count != data.size { fail :wrong_count }
  data
}

// What one plain reading makes of packed bytes.
pub spec fn unpack_plainly(bytes: [u8]) -> [u8] fails Damaged {
  contents = parse(bytes)
  plain = read_from(contents.code, contents.stream, 0)
  if plain.end != contents.stream.bit_count { fail :no_word(plain.end) }
  if plain.symbols.size != contents.symbol_count { fail :wrong_count }
  plain.symbols
}

pub proof fn packing_unpacks(bytes: [u8], code: Code, data: [u8]) {
  require bytes.size <= 1 << 48, is_packing(bytes, code, data)
  claim unpack_plainly(bytes) == data

  count_is_possible(code, data)
  prove is_header_for(bytes, code, data.size, bits_for(code, data).size)
  if parse(bytes) returns contents {
    order_is_ignored(contents.code, code, data)
    reads_back(contents.stream, contents.code, data)
  }
}

// Has the system clear new memory's pages now, each thread its own. A round of guesses would come
// to a page on several threads at once, and have it cleared once for each.
fn map_pages(edit data: [u8], threads: Threads) {
  data.parallel_chunks(max(1, data.size.ceil_div(threads)), (_, edit part) => {
    for i in 0..part.size by 4096 { part[i] = 0 }
  })
}

type Contents { code: Code, stream: Stream, symbol_count: Size }

fn parse(bytes: [u8]) -> Contents fails Damaged {
  claim never panics

  // A small input can't fill the caller's memory.
  claim if succeeds { result.symbol_count <= 8 * bytes.size }

  // A header that `pack` could have written is read back.
  claim every code: Code {
    every symbol_count: Size {
      every bit_count: Size {
        if is_header_for(bytes, code, symbol_count, bit_count) {
          succeeds
            and is_permutation(result.code.words, code.words)
            and result.symbol_count == symbol_count
            and result.stream.bit_count == bit_count
            and result.stream.bytes == bytes[header_size(code.words)..]
        }
      }
    }
  }

  if not bytes.starts_with(magic) { fail :not_packed }
  if bytes.size < fixed_size { fail :wrong_size }
  (words, at) = parse_words(bytes)
  prove every code: Code {
    if has_code(bytes, code.words) { words == code.words and can_be_accepted(words) }
  } by {
    is_acceptable(code)
  }

  code = Code.of(words) catch _ { fail :bad_code }
  bit_count = Size.of(bytes.load_be64(12)) else fail :wrong_size
  if bit_count.ceil_div(8) != bytes.size - at { fail :wrong_size }

  // Memory is set aside by this count, so it's checked against the bits that are really there.
  symbol_count = Size.of(bytes.load_be64(4)) else fail :wrong_count
  prove every other: Code {
    if is_header_for(bytes, other, symbol_count, bit_count) {
      symbol_count <= code.most_symbols(bit_count)
    }
  } by {
    is_within_most(code, other.words, symbol_count, bit_count)
  }

  if symbol_count > code.most_symbols(bit_count) { fail :wrong_count }
  Contents { code, stream: Stream { bytes: bytes[at..], bit_count }, symbol_count }
}

// Returns the header's words, and where they end.
fn parse_words(bytes: [u8]) -> (List<Word>, Size) fails Damaged {
  require bytes.size >= fixed_size
  claim never panics
  claim if succeeds { result.1 <= bytes.size }
  claim every written: List<Word> {
    if has_code(bytes, written) {
      succeeds and result.0 == written and result.1 == header_size(written)
    }
  }

  var words = List<Word>(), at: Size = fixed_size
  for i in 0..Int(bytes.load_be16(20)) {
    invariant at <= bytes.size and words.size == i and at == header_size(words)
    invariant every written: List<Word> {
      if has_code(bytes, written) { words == written[..i] }
    }

    prove every written: List<Word> {
      if has_code(bytes, written) { has_word(bytes, at, written[i]) }
    }

    word = parse_word(bytes, at)
    words.push(word)
    at += 2 + word.length.ceil_div(8)
  }

  (words, at)
}

fn parse_word(bytes: [u8], at: Size) -> Word fails Damaged {
  claim never panics
  claim if succeeds { has_word(bytes, at, result) }
  claim every word: Word {
    if has_word(bytes, at, word) { succeeds and result == word }
  }

  [symbol, stated_length] = bytes.slice(at, at + 2) else fail :wrong_size
  length = Length.of(stated_length) else fail :bad_code
  spelling = bytes.slice(at + 2, at + 2 + length.ceil_div(8)) else fail :wrong_size
  var bits = u64(0)
  for i, byte in spelling {
    invariant bits == big_endian(spelling[..i]) and bits < 1 << (8 * i)

    bits = (bits <<% 8) | byte
  }

  if bits >> length != 0 { fail :bad_code }
  Word { symbol, bits, length }
}
