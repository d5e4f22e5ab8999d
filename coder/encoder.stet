// Writes data as one unbroken stream of words.

import parallel
import ./code { Code, max_length }
import ./stream { Stream }

// Enough work to be worth handing to a thread. Nothing in the stream shows where a block ended.
const default_block_size = 1 << 20

// A stream that owns its bytes. The last one is padded with zeros.
pub type Encoded { pub readonly bytes: List<u8>, pub readonly bit_count: Size }
  where bit_count <= 8 * bytes.size

pub fn Encoded.stream(self) -> Stream { Stream { bytes: @bytes, bit_count: @bit_count } }

// The data has a byte that the code has no word for. This is the first such byte.
pub data MissingWord { symbol: u8 }

pub MissingWord is Shown {
  fn text(self) -> Text { "the code has no word for symbol {@symbol}" }
}

// Each symbol's word, at the top of a u64. A symbol with no word has a length of 0.
type Spellings { bits: [u64; 256], lengths: [LengthOrZero; 256] }
type LengthOrZero = u8 where it <= max_length

fn Spellings.of(code: Code) -> Spellings {
  var spellings = Spellings { bits: [0; 256], lengths: [0; 256] }
  for word in code.words {
    spellings.bits[word.symbol] = word.aligned()
    spellings.lengths[word.symbol] = u8(word.length)
  }

  spellings
}

pub fn encode(code: Code, data: [u8], block_size: Size = default_block_size) -> Encoded
    fails MissingWord {
  require block_size > 0

  spellings = Spellings.of(code)
  blocks = data.chunks(block_size).list()
  var starts: List<Size> = [0]
  for i, bit_count in parallel.map(blocks, block => measure(spellings, block)) {
    starts.push(starts[i] + bit_count)
  }

  // A byte that blocks share belongs to the last of them. The others hand over their bits of it.
  bit_count = starts[blocks.size]
  var bytes = List.filled(bit_count.ceil_div(8), u8(0))
  bounds = starts.map(start => start / 8)
  leftovers = parallel.map_parts(edit bytes, bounds, (i, edit output) => {
    write_block(spellings, blocks[i], starts[i] % 8, edit output)
  })

  for i, leftover in leftovers {
    if starts[i + 1] % 8 != 0 { bytes[bounds[i + 1]] |= leftover }
  }

  Encoded { bytes, bit_count }
}

// Returns how many bits the block's words take.
fn measure(spellings: Spellings, block: [u8]) -> Size fails MissingWord {
  var total = 0
  for symbol in block {
    length = spellings.lengths[symbol]
    if length == 0 { fail MissingWord { symbol } }
    total += length
  }

  total
}

// Writes `skipped` zeros and then the block's words to `output`, which is just long enough for
// their whole bytes. Returns the bits that are left over, at the top of a byte.
simd fn write_block(spellings: Spellings, block: [u8], skipped: Int, edit output: [u8]) -> u8 {
  require 0 <= skipped < 8

  var pending = u64(0), pending_bits = skipped
  var taken: Size = 0, written: Size = 0
  while taken < block.size {
    // Four words nearly always fit in a u64, and can then be written with one store.
    while taken + 4 <= block.size and written + 8 <= output.size {
      four = block[taken..taken + 4]
      var four_bits = 0
      for k in 0..4 { four_bits += spellings.lengths[four[k]] }
      if four_bits > max_length { break }
      for k in 0..4 {
        pending |= spellings.bits[four[k]] >> pending_bits
        pending_bits += spellings.lengths[four[k]]
      }

      output.store_be64(written, pending)
      taken += 4
      written += pending_bits >> 3
      pending = pending <<% (pending_bits & ~7)
      pending_bits &= 7
    }

    symbol = block.get(taken) else break
    taken += 1
    pending |= spellings.bits[symbol] >> pending_bits
    pending_bits += spellings.lengths[symbol]
    while pending_bits >= 8 {
      output[written] = u8(pending >> 56)
      written += 1
      pending = pending <<% 8
      pending_bits -= 8
    }
  }

  u8(pending >> 56)
}
