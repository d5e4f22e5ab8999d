// Decodes a code whose words are all the runs of bits of one length, as for base64 or for data that
// doesn't compress. Every multiple of that length is a true boundary, and tells how many symbols
// come before it, so there's nothing to guess, and each thread writes straight to the output.

import cpu/simd
import cpu/simd512
import ./byte_map { ByteMap }
import ./code { Code }
import ./stream { Stream }

type Width = Int where 1 <= it <= 8

pub type Uniform { pub readonly length: Width, symbols: ByteMap }

// Returns none if it isn't such a code.
pub fn Uniform.of(code: Code) -> Uniform? {
  length = try Width.of(code.shortest_length())
  if code.words.count(word => word.length == length) != 1 << length { return none }
  var symbols = [u8(0); 256]
  for word in code.words { symbols[Int(word.bits)] = word.symbol }
  Uniform { length, symbols: ByteMap.of(bits => symbols[bits]) }
}

// Eight words take a whole number of bytes, and a batch is this many of those groups.
const groups_per_batch = 32
const batch_size = 8 * groups_per_batch

// Fills `output` with the stream's symbols from number `first` on.
pub simd fn Uniform.read(self, stream: Stream, first: Size, edit output: [u8]) {
  require first % 8 == 0, (first + output.size) * @length <= stream.bit_count

  simd.enable_gathers()
  simd512.enable()
  length = @length
  symbols = @symbols
  four_mask = (u64(1) << (4 * length)) - 1
  two_mask = ((u64(1) << (2 * length)) - 1) * 0x1_0000_0001
  one_mask = ((u64(1) << length) - 1) * 0x1_0001_0001_0001
  var offsets = [0; groups_per_batch]
  for k in 0..groups_per_batch { offsets[k] = k * length }
  var done: Size = 0, words = [u8(0); batch_size]

  while done + batch_size <= output.size {
    // Each group's load takes eight bytes, however few it has.
    start = (first + done) / 8 * length
    bytes = stream.bytes.slice(start, start + batch_size) else break
    var groups = [u64(0); groups_per_batch]
    for k in 0..groups_per_batch { groups[k] = bytes.load_be64(offsets[k]) }
    for k in 0..groups_per_batch { groups[k] = groups[k] >> (64 - 8 * length) }

    // These give each word a byte, with the first in the lowest.
    for k in 0..groups_per_batch { groups[k] = halved(groups[k], 4 * length, four_mask, 32) }
    for k in 0..groups_per_batch { groups[k] = halved(groups[k], 2 * length, two_mask, 16) }
    for k in 0..groups_per_batch { groups[k] = halved(groups[k], length, one_mask, 8) }
    for k in 0..groups_per_batch { words.store_le64(8 * k, groups[k]) }
    edit batch = output[done..done + batch_size]
    for i in 0..batch_size { batch[i] = symbols.get(words[i]) }
    done += batch_size
  }

  for i in done..output.size {
    output[i] = symbols.get(u8(stream.window((first + i) * length) >> (64 - length)))
  }
}

// `mask` has the lower halves of some fields, which have `bits` bits each. Moves each upper half
// down to there, and each lower half up by `gap`.
inline fn halved(fields: u64, bits: Int, mask: u64, gap: Int) -> u64 {
  ((fields >> bits) & mask) | ((fields & mask) <<% gap)
}
