// Decodes a stream that arrives in parts.
//
// Each part is decoded where it is, from the true boundary that the one before reached. Only a word
// that's split between parts is read from a copy, of the few bytes on each side of the cut.

import ../code { Code, max_length }
import ../decoder { NoWord, Threads, decode_from }
import ../stream { BadBitCount, Stream, add_bits }

// How many bytes of a split word can be on one side of the cut.
const reach = max_length / 8

pub type Decoding { progress: Progress, has_failed: Bool = false }

// The count of bits can be passed just as it was read, in any type of integer. The end judges it.
pub fn Decoding.new(take code: Code, bit_count: i128, threads: Threads) -> Decoding {
  Decoding { progress: Progress.new(code, bit_count, threads) }
}

// Returns the symbols whose words this part completes. It only fails if the end already has.
pub fn Decoding.add(edit self, part: [u8]) -> List<u8> fails BadBitCount | NoWord {
  if @has_failed { @progress.check_end() }
  @progress.add(part)
}

// Returns how many symbols there were, or fails as `Stream.of` and then `decode` would for all the
// parts joined.
pub fn Decoding.finish(edit self) -> Size fails BadBitCount | NoWord {
  @progress.check_end() catch failure {
    @has_failed = true
    fail failure
  }

  @progress.symbol_count
}

// How far one reading from the first bit has got through the parts so far.
pub type Progress {
  pub readonly code: Code,
  pub readonly stated_bits: i128,
  threads: Threads,
  // How many bits the parts have had, and their last `reach` bytes.
  pub readonly available: Size = 0,
  last_bytes: List<u8> = [],
  // Where the last whole word ends.
  pub readonly boundary: Size = 0,
  pub readonly symbol_count: Size = 0,
}

pub fn Progress.new(take code: Code, stated_bits: i128, threads: Threads) -> Progress {
  Progress { code, stated_bits, threads }
}

pub fn Progress.add(edit self, part: [u8]) -> List<u8> {
  start = @available
  @available = add_bits(start, 8 * part.size)
  joint = concat([@last_bytes, part.first_items(reach)])
  var symbols = List<u8>()
  @read(joint, start - 8 * @last_bytes.size, edit symbols)
  @read(part, start, edit symbols)
  @last_bytes = (if part.size > reach { part } else { joint[..] }).last_items(reach)
  @symbol_count += symbols.size
  symbols
}

// Reads on through some bytes, which are those from bit `start` of the whole stream.
fn Progress.read(edit self, bytes: [u8], start: Size, edit symbols: List<u8>) {
  // If the boundary is before them, the reading has stopped for good or they can't finish its word.
  from = Size.of(@boundary - start) else return
  end = Int(@stated_bits.clamp(start, start + 8 * bytes.size))
  stream = Stream { bytes, bit_count: end - start }
  @boundary = start + decode_from(@code, stream, from, edit symbols, @threads)
}

fn Progress.check_end(self) fails BadBitCount | NoWord {
  if not (0 <= @stated_bits <= @available) {
    fail BadBitCount { stated: @stated_bits, available: @available }
  }

  if @boundary != @stated_bits { fail NoWord { at: @boundary } }
}
