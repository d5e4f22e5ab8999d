// Keeps a stream together with its code, as bytes that can be saved. Numbers are big-endian.
//
//   4 bytes   "ANY1"
//   8 bytes   how many symbols the stream has
//   8 bytes   how many bits it has
//   2 bytes   how many words the code has
//   for each word, its symbol in a byte, its length in a byte, and its bits in as few whole bytes as
//     that length takes
//   the rest  the stream, padded to a whole byte
//
// The size depends only on the words' lengths, so choosing for recovery doesn't change it. There's
// no index, and no checksum, so a flipped bit can give wrong data.

import ./code { Code, Length, Word }
import ./decoder { NoRoom, NoWord, Threads }
import ./encoder { MissingWord }
import ./stream { Stream }

const magic = "ANY1"
const fixed_size = 22

pub type Damaged =
  | not_packed     // It doesn't begin as packed data does.
  | wrong_size     // It's cut short, or has bytes after the stream.
  | bad_code       // Its words aren't a prefix code.
  | no_word(Size)  // No whole word starts at this bit of the stream.
  | wrong_count    // The stream doesn't have as many symbols as the header says.

pub Damaged is Shown {
  fn text(self) -> Text {
    match self {
      :not_packed => "this isn't packed data"
      :wrong_size => "the data is cut short, or has extra bytes at its end"
      :bad_code => "the data's words aren't a prefix code"
      :no_word(at) => NoWord { at }.text()
      :wrong_count => "the stream doesn't have as many symbols as its header says"
    }
  }
}

pub fn pack(code: Code, data: [u8]) -> List<u8> fails MissingWord {
  var words = List<u8>()
  for word in code.words {
    words.extend([word.symbol, u8(word.length)])
    words.extend(word.bits.be_bytes().last_items(word.length.ceil_div(8)))
  }

  var (bytes, bit_count) = encoder.encode_after(fixed_size + words.size, code, data)
  bytes[..magic.size].copy_from(magic)
  bytes.store_be64(4, u64(data.size))
  bytes.store_be64(12, u64(bit_count))
  bytes.store_be16(20, u16(code.words.size))
  bytes[fixed_size..fixed_size + words.size].copy_from(words)
  bytes
}

pub fn unpack(bytes: [u8], threads: Threads) -> List<u8> fails Damaged {
  contents = parse(bytes)
  plan = decoder.plan(contents.code, contents.stream, threads)
  var data = List.filled(contents.symbol_count, u8(0))
  if plan.threads > 1 and plan.uniform is none { map_pages(edit data, plan.threads) }
  report = decoder.decode_into(contents.code, contents.stream, edit data, plan) catch e {
    match e {
      NoWord(stuck) => fail :no_word(stuck.at)
      NoRoom(_) => fail :wrong_count
    }
  }

  if report.symbol_count != data.size { fail :wrong_count }
  data
}

// Has the system clear new memory's pages now, each thread its own. A round of guesses would come
// to a page on several threads at once, and have it cleared once for each.
fn map_pages(edit data: [u8], threads: Threads) {
  data.parallel_chunks(max(1, data.size.ceil_div(threads)), (_, edit part) => {
    for i in 0..part.size by 4096 { part[i] = 0 }
  })
}

type Contents { code: Code, stream: Stream, symbol_count: Size }

fn parse(bytes: [u8]) -> Contents fails Damaged {
  claim never panics

  // A small input can't fill the caller's memory.
  claim if succeeds { result.symbol_count <= 8 * bytes.size }

  if not bytes.starts_with(magic) { fail :not_packed }
  if bytes.size < fixed_size { fail :wrong_size }
  var words = List<Word>(), at: Size = fixed_size
  for _ in 0..Int(bytes.load_be16(20)) {
    [symbol, stated_length] = bytes.slice(at, at + 2) else fail :wrong_size
    length = Length.of(stated_length) else fail :bad_code
    spelling = bytes.slice(at + 2, at + 2 + length.ceil_div(8)) else fail :wrong_size
    var bits = u64(0)
    for byte in spelling { bits = (bits <<% 8) | byte }
    if bits >> length != 0 { fail :bad_code }
    words.push(Word { symbol, bits, length })
    at += 2 + spelling.size
  }

  code = Code.of(words) catch _ { fail :bad_code }
  bit_count = Size.of(bytes.load_be64(12)) else fail :wrong_size
  if bit_count.ceil_div(8) != bytes.size - at { fail :wrong_size }

  // Memory is set aside by this count, so it's checked against the bits that are really there.
  symbol_count = Size.of(bytes.load_be64(4)) else fail :wrong_count
  if symbol_count > code.most_symbols(bit_count) { fail :wrong_count }
  Contents { code, stream: Stream { bytes: bytes[at..], bit_count }, symbol_count }
}
