// Decodes a stream that arrives in parts.
//
// Each part is decoded where it is, from the true boundary that the one before reached. Only a word
// that's split between parts is read from a copy, of the few bytes on each side of the cut.

import ../code { Code, max_length }
import ../decoder { decode_from }
import ../outcome { NoWord }
import ../plan { Threads }
import ../reading { Reading, leads_to, read_from, reads_excerpt }
import ../stream { BadBitCount, Stream, add_bits }

// How many bytes of a split word can be on one side of the cut.
const reach = max_length / 8

pub type Decoding { progress: Progress, has_failed: Bool = false }
  claim @progress.is_sound() and if @has_failed { not @progress.is_whole() }

// Whether it was started with this code and count, has had this input, and hasn't failed.
pub spec fn Decoding.has_had(self, code: Code, bit_count: Int, input: [u8]) -> Bool {
  identical(@progress.code, code)
    and @progress.stated_bits == bit_count
    and @progress.input == input
    and not @has_failed
}

// The count of bits can be passed just as it was read, in any type of integer. The end judges it.
pub fn Decoding.new(take code: Code, bit_count: i128, threads: Threads) -> Decoding {
  claim result.has_had(code, bit_count, [])
  claim never panics

  Decoding { progress: Progress.new(code, bit_count, threads) }
}

// Returns the symbols whose words this part completes. It only fails if the end already has.
pub fn Decoding.add(edit self, part: [u8]) -> List<u8> fails BadBitCount | NoWord {
  claim if not old @has_failed {
    succeeds and not @has_failed and @progress.has_added(old @progress, part, result)
  } else {
    identical(self, old self)
      and if @progress.has_bad_count() {
        fails BadBitCount(bad)
          and bad.stated == @progress.stated_bits
          and bad.available == @progress.available
      } else {
        fails NoWord(stuck) and stuck.at == @progress.boundary
      }
  }

  claim never panics except [add_bits, "deep recursion"]
  claim terminates

  if @has_failed { @progress.check_end() }
  @progress.add(part)
}

// Returns how many symbols there were, or fails as `Stream.of` and then `decode` would for all the
// parts joined.
pub fn Decoding.finish(edit self) -> Size fails BadBitCount | NoWord {
  claim if @progress.has_bad_count() {
    fails BadBitCount(bad)
      and bad.stated == @progress.stated_bits
      and bad.available == @progress.available
  } else if @progress.boundary != @progress.stated_bits {
    fails NoWord(stuck) and stuck.at == @progress.boundary
  } else {
    succeeds and result == @progress.symbol_count
  }

  claim identical(@progress, old @progress) and @has_failed == fails
  claim never panics

  @progress.check_end() catch failure {
    @has_failed = true
    fail failure
  }

  @progress.symbol_count
}

// How far one reading from the first bit has got through the parts so far.
pub type Progress {
  pub readonly code: Code,
  pub readonly stated_bits: i128,
  threads: Threads,
  // How many bits the parts have had, and their last `reach` bytes.
  pub readonly available: Size = 0,
  last_bytes: List<u8> = [],
  // Where the last whole word ends.
  pub readonly boundary: Size = 0,
  pub readonly symbol_count: Size = 0,
  pub readonly input: ProofOnly<List<u8>> = proof_only([]),
}

// No list is longer than this, so there's no call on the whole to compare a longer input with.
pub spec fn can_be_joined(input: [u8]) -> Bool { input.size <= 1 << 48 }

// As much of a stream as its first bytes have.
pub spec fn stream_so_far(input: [u8], stated_bits: Int) -> Stream {
  bytes = input[..min(input.size, 1 << 48)]
  Stream { bytes, bit_count: max(0, min(stated_bits, 8 * bytes.size)) }
}

pub spec fn Progress.reading(self) -> Reading {
  read_from(@code, stream_so_far(@input, @stated_bits), 0)
}

// Whether it's just where one plain reading of the input so far stops.
pub spec fn Progress.is_sound(self) -> Bool {
  @available == 8 * @input.size
    and @last_bytes == @input[max(0, @input.size - reach)..]
    and @symbol_count <= @boundary <= min(@available, max(0, @stated_bits))
    and if can_be_joined(@input) {
      @reading().end == @boundary and @reading().symbols.size == @symbol_count
    }
}

spec fn Progress.has_bad_count(self) -> Bool { not (0 <= @stated_bits <= @available) }
spec fn Progress.is_whole(self) -> Bool { @boundary == @stated_bits }

// Whether it has had one more part, and these symbols are all that the part adds to a plain
// reading.
pub spec fn Progress.has_added(self, before: Progress, part: [u8], symbols: [u8]) -> Bool {
  identical(@code, before.code)
    and @stated_bits == before.stated_bits
    and @input == before.input + part
    and @symbol_count == before.symbol_count + symbols.size
    and if can_be_joined(@input) { @reading().symbols == before.reading().symbols + symbols }
}

// Whether every word that ends by this bit has been read.
spec fn Progress.has_read_to(self, end: Int) -> Bool {
  if @code.word_at(stream_so_far(@input, @stated_bits), @boundary) is some(word) {
    @boundary + word.length > end
  }
}

pub fn Progress.new(take code: Code, stated_bits: i128, threads: Threads) -> Progress {
  claim result.is_sound() and identical(result.code, code)
  claim result.stated_bits == stated_bits and result.input == []

  Progress { code, stated_bits, threads }
}

pub fn Progress.add(edit self, part: [u8]) -> List<u8> {
  proved require @is_sound()
  claim @is_sound() and @has_added(old self, part, result)
  claim never panics except [add_bits, "deep recursion"]
  claim terminates

  start = @available
  @available = add_bits(start, 8 * part.size)
  @input = proof_only(@input + part)
  spec whole = stream_so_far(@input, @stated_bits)
  spec earlier = (old self).reading().symbols
  prove if can_be_joined(@input) {
    leads_to(@code, whole, [], 0, earlier, @boundary) and @has_read_to(start)
  } by {
    reads_excerpt(@code, stream_so_far(old @input, @stated_bits), whole, 0, 0)
  }

  joint = concat([@last_bytes, part.first_items(reach)])
  var symbols = List<u8>()
  @read(joint, start - 8 * @last_bytes.size, edit symbols)
  prove if can_be_joined(@input) { @has_read_to(start + 8 * min(part.size, reach)) }
  @read(part, start, edit symbols)
  prove if can_be_joined(@input) { @code.word_at(whole, @boundary) is none }
  prove if can_be_joined(@input) {
    @reading().symbols == earlier + symbols and @reading().end == @boundary
  }

  @last_bytes = (if part.size > reach { part } else { joint[..] }).last_items(reach)
  @symbol_count += symbols.size
  symbols
}

// Reads on through some bytes, which are those from bit `start` of the whole stream.
fn Progress.read(edit self, bytes: [u8], start: Size, edit symbols: List<u8>) {
  spec whole = stream_so_far((old self).input, (old self).stated_bits)
  spec bytes_end = start + 8 * bytes.size

  proved require start % 8 == 0, bytes_end <= @available, @available == 8 * @input.size
  proved require bytes == @input[start / 8..start / 8 + bytes.size]
  proved require @boundary <= min(bytes_end, max(0, @stated_bits))

  claim identical(self, Progress { ..old self, boundary: @boundary })
  claim old @boundary + symbols.size - old symbols.size
    <= @boundary
    <= min(bytes_end, max(0, @stated_bits))
  claim if old @boundary < start {
    @boundary == old @boundary and symbols == old symbols
  } else if can_be_joined(@input) {
    leads_to(@code, whole, old symbols, old @boundary, symbols, @boundary)
      and @has_read_to(bytes_end)
  }

  claim never panics except ["deep recursion"]
  claim terminates

  // If the boundary is before them, the reading has stopped for good or they can't finish its word.
  from = Size.of(@boundary - start) else return
  end = Int(@stated_bits.clamp(start, start + 8 * bytes.size))
  stream = Stream { bytes, bit_count: end - start }
  proof {
    if can_be_joined(@input) { reads_excerpt(@code, stream, whole, start, from) }
  }

  @boundary = start + decode_from(@code, stream, from, edit symbols, @threads)
}

fn Progress.check_end(self) fails BadBitCount | NoWord {
  if not (0 <= @stated_bits <= @available) {
    fail BadBitCount { stated: @stated_bits, available: @available }
  }

  if @boundary != @stated_bits { fail NoWord { at: @boundary } }
}
