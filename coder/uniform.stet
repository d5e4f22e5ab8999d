// Decodes a code whose words are all the runs of bits of one length, as for base64 or for data that
// doesn't compress. Every multiple of that length is a true boundary, and tells how many symbols
// come before it, so there's nothing to guess, and each thread writes straight to the output.

part proofs/uniform

import cpu/simd
import cpu/simd512
import ./bits { byte_in, load_shows, shift_shows_rest, shows_alike }
import ./byte_map { ByteMap }
import ./code { Code, aligned_begins, only_one_begins, window_has_word, word_is_found }
import ./reading { position_after, read_from, reads_rest }
import ./stream { Stream }

type Width = Int where 1 <= it <= 8

pub type Uniform { pub readonly length: Width, symbols: ByteMap }

// Whether the code's words are just the runs of `length` bits, with these symbols.
pub spec fn Uniform.is_for(self, code: Code) -> Bool {
  opaque
  has_every_word(code, @length) and every word in code.words {
    word.length == @length and @symbols.get(u8.wrap(word.bits)) == word.symbol
  }
}

// The symbol for the stream's run of bits that has this number.
pub spec fn Uniform.symbol_at(self, stream: Stream, number: Int) -> u8 {
  opaque
  @symbols.get(bits_at(stream, number * @length, @length))
}

// Returns none if it isn't such a code.
pub fn Uniform.of(code: Code) -> Uniform? {
  claim if result is some(uniform) { uniform.is_for(code) }
  claim never panics

  length = try Width.of(code.shortest_length())
  if code.words.count(word => word.length == length) != 1 << length { return none }
  var symbols = [u8(0); 256]
  proof count_covers_all(code, length)
  for done, word in code.words {
    invariant every earlier in code.words[..done] {
      symbols[u8.wrap(earlier.bits)] == earlier.symbol
    }

    symbols[Int(word.bits)] = word.symbol
  }

  Uniform { length, symbols: ByteMap.of(bits => symbols[bits]) }
}

// Eight words take a whole number of bytes, and a batch is this many of those groups.
const groups_per_batch = 32
const batch_size = 8 * groups_per_batch

// Fills `output` with the stream's symbols from number `first` on.
pub simd fn Uniform.read(self, stream: Stream, first: Size, edit output: [u8]) {
  require first % 8 == 0, (first + output.size) * @length <= stream.bit_count
  claim output.size == old output.size
    and every i, symbol in output { symbol == @symbol_at(stream, first + i) }
  claim never panics
  claim terminates

  simd.enable_gathers()
  simd512.enable()
  length = @length
  symbols = @symbols
  four_mask = (u64(1) << (4 * length)) - 1
  two_mask = ((u64(1) << (2 * length)) - 1) * 0x1_0000_0001
  one_mask = ((u64(1) << length) - 1) * 0x1_0001_0001_0001
  var offsets = [0; groups_per_batch]
  for k in 0..groups_per_batch { offsets[k] = k * length }
  var done: Size = 0, words = [u8(0); batch_size]

  while done + batch_size <= output.size {
    invariant done % 8 == 0
      and done <= output.size
      and every i in 0..done { output[i] == @symbol_at(stream, first + i) }

    // Each group's load takes eight bytes, however few it has.
    start = (first + done) / 8 * length
    bytes = stream.bytes.slice(start, start + batch_size) else break
    var groups = [u64(0); groups_per_batch]
    for k in 0..groups_per_batch { groups[k] = bytes.load_be64(offsets[k]) }
    spec loaded = groups
    for k in 0..groups_per_batch { groups[k] = groups[k] >> (64 - 8 * length) }

    // These give each word a byte, with the first in the lowest.
    for k in 0..groups_per_batch { groups[k] = halved(groups[k], 4 * length, four_mask, 32) }
    for k in 0..groups_per_batch { groups[k] = halved(groups[k], 2 * length, two_mask, 16) }
    for k in 0..groups_per_batch { groups[k] = halved(groups[k], length, one_mask, 8) }
    prove every k in 0..groups_per_batch { groups[k] == spread(loaded[k], length) }

    for k in 0..groups_per_batch {
      invariant every i in 0..8 * k { words[i] == byte_in(groups[i / 8], i % 8) }

      words.store_le64(8 * k, groups[k])
    }

    prove every i in 0..batch_size {
      symbols.get(words[i]) == @symbol_at(stream, first + done + i)
    } by {
      group_has_symbol(self, stream, (first + done) / 8 + i / 8, loaded[i / 8], i % 8)
    }

    edit batch = output[done..done + batch_size]
    for i in 0..batch_size { batch[i] = symbols.get(words[i]) }
    done += batch_size
  }

  for i in done..output.size {
    output[i] = symbols.get(u8(stream.window((first + i) * length) >> (64 - length)))
  }
}

// `mask` has the lower halves of some fields, which have `bits` bits each. Moves each upper half
// down to there, and each lower half up by `gap`.
inline fn halved(fields: u64, bits: Int, mask: u64, gap: Int) -> u64 {
  ((fields >> bits) & mask) | ((fields & mask) <<% gap)
}

// A plain reading finds a symbol for each whole run of bits, and stops after the last.
pub proof fn reads_uniform(uniform: Uniform, code: Code, stream: Stream) {
  spec plain = read_from(code, stream, 0)
  spec count = stream.bit_count / uniform.length

  require uniform.is_for(code)

  claim plain.symbols.size == count and plain.end == count * uniform.length
  claim every i, symbol in plain.symbols { symbol == uniform.symbol_at(stream, i) }

  steps_evenly(uniform, code, stream, count)
  reads_rest(code, stream, 0, count, count * uniform.length)
  prove every i in 0..count { plain.symbols[i] == uniform.symbol_at(stream, i) } by {
    finds_word(uniform, code, stream, i)
    reads_rest(code, stream, 0, i, i * uniform.length)
  }
}
