// Writes data as one unbroken stream of words.

import parallel
import cpu/simd512
import ./byte_map { ByteMap }
import ./code { Code, max_length }
import ./stream { Stream }

// Enough work to be worth handing to a thread. Nothing in the stream shows where a block ended.
const min_block_size = 1 << 20

// Large data gets large blocks, so that two threads seldom have the same page of new memory
// cleared.
const max_block_count = 64

// With less data than this, a table of every pair of symbols costs more to fill than it saves.
const min_size_for_pairs = 1 << 19

// A stream that owns its bytes. The last one is padded with zeros.
pub type Encoded { pub readonly bytes: List<u8>, pub readonly bit_count: Size }
  where bit_count <= 8 * bytes.size

pub fn Encoded.stream(self) -> Stream { Stream { bytes: @bytes, bit_count: @bit_count } }

// The data has a byte that the code has no word for. This is the first such byte.
pub data MissingWord { symbol: u8 }

pub MissingWord is Shown {
  fn text(self) -> Text { "the code has no word for symbol {@symbol}" }
}

// Each symbol's word, at the top of a u64, with its length in the lowest byte. A symbol with no
// word has zeros. A few of these can be joined with shifts and added up, each for one of its parts.
type Spellings = [u64; 256]

inline fn length_in(spelling: u64) -> Int { Int(spelling & 0xFF) }
inline fn bits_in(spelling: u64) -> u64 { spelling & ~u64(0xFF) }

fn spellings_of(code: Code) -> Spellings {
  var spellings: Spellings = [0; 256]
  for word in code.words { spellings[word.symbol] = word.aligned() | u64(word.length) }
  spellings
}

// Returns the spelling of each two symbols, of which the first is the index's low byte. A pair that
// doesn't fit just has a length that's too large.
simd fn pairs_of(spellings: Spellings) -> List<u64> {
  var pairs = List.filled(1 << 16, u64(0))
  for second in 0..256 {
    for first, edit pair in pairs.chunk(second, 256) {
      shift = length_in(spellings[first])
      length = shift + length_in(spellings[second])
      bits = bits_in(spellings[first]) | (bits_in(spellings[second]) >> shift)
      pair = if length <= max_length { bits | u64(length) } else { max_length + 1 }
    }
  }

  pairs
}

// How the work is done, which never changes the result.
pub data Plan { block_size: Size where it > 0, has_pairs: Bool }

fn plan_for(size: Size) -> Plan {
  Plan {
    block_size: max(min_block_size, size.ceil_div(max_block_count)),
    has_pairs: size >= min_size_for_pairs,
  }
}

pub fn encode(code: Code, data: [u8]) -> Encoded fails MissingWord {
  (bytes, bit_count) = encode_after(0, code, data)
  Encoded { bytes, bit_count }
}

// Returns `skipped` zero bytes followed by the stream, and how many bits the stream has.
pub fn encode_after(skipped: Size, code: Code, data: [u8], plan: Plan? = none) -> (List<u8>, Size)
    fails MissingWord {
  Plan { block_size, has_pairs } = (plan else plan_for(data.size))
  spellings = spellings_of(code)
  blocks = data.chunks(block_size).list()
  var starts: List<Size> = [8 * skipped]
  for i, bit_count in parallel.map(blocks, block => measure(spellings, block)) {
    starts.push(starts[i] + bit_count)
  }

  // A byte that blocks share belongs to the last of them. The others hand over their bits of it.
  end = starts[blocks.size]
  var bytes = List.filled(end.ceil_div(8), u8(0))
  bounds = starts.map(start => start / 8)
  pairs = if has_pairs { pairs_of(spellings) } else { [] }
  leftovers = parallel.map_parts(edit bytes, bounds, (i, edit output) => {
    write_block(spellings, pairs, blocks[i], starts[i] % 8, edit output)
  })

  for i, leftover in leftovers {
    if starts[i + 1] % 8 != 0 { bytes[bounds[i + 1]] |= leftover }
  }

  (bytes, end - 8 * skipped)
}

// Returns how many bits the block's words take.
simd fn measure(spellings: Spellings, block: [u8]) -> Size fails MissingWord {
  simd512.enable()
  length_of = ByteMap.of(symbol => u8(length_in(spellings[symbol])))
  var total = 0, shortest = [u8(1); 64]
  for i in 0..block.size / 64 {
    block.prefetch(64 * i + 4096)
    var lengths = [u8(0); 64]
    for k in 0..64 { lengths[k] = length_of.get(block[64 * i + k]) }
    var sum: u16 = 0
    for k in 0..64 { sum += lengths[k] }
    for k in 0..64 { shortest[k] = min(shortest[k], lengths[k]) }
    total += sum
  }

  // If one of those symbols had no word, they're looked at again to see which.
  rest = if shortest.has(0) { block } else { block[block.size.round_down(64)..] }
  for symbol in rest {
    length = length_in(spellings[symbol])
    if length == 0 { fail MissingWord { symbol } }
    total += length
  }

  total
}

// Writes `skipped` zeros and then the block's words to `output`, which is just long enough for
// their whole bytes. Returns the bits that are left over, at the top of a byte.
fn write_block(
  spellings: Spellings,
  pairs: [u64],
  block: [u8],
  skipped: Int,
  edit output: [u8],
) -> u8 {
  // Each group is as large as nearly always fits in a u64.
  if pairs.is_empty() or output.size > block.size + block.size / 16 {
    write_groups<1, 4>(spellings, spellings, block, skipped, edit output)
  } else if 10 * output.size > 7 * block.size {
    write_groups<2, 3>(spellings, pairs, block, skipped, edit output)
  } else {
    write_groups<2, 4>(spellings, pairs, block, skipped, edit output)
  }
}

// Looks up `width` symbols at a time in `table`, and writes a group of `lookups` of those with one
// store.
simd fn write_groups<width, lookups>(
  spellings: Spellings,
  table: [u64],
  block: [u8],
  skipped: Int,
  edit output: [u8],
) -> u8 {
  require 0 <= skipped < 8, table.size == 1 << (8 * width)

  var pending = u64(0), pending_bits = skipped
  var taken: Size = 0, written: Size = 0
  last_taken = block.size - width * lookups
  last_written = output.size - 8
  while taken < block.size {
    while taken <= last_taken and written <= last_written {
      block.prefetch(taken + 2048)
      var group = u64(0), sum = u64(0)
      for k in 0..lookups {
        index = if width == 1 { Int(block[taken + k]) } else { Int(block.load_le16(taken + 2 * k)) }
        group |= table[index] >> Int(sum & 63)
        sum = sum +% table[index]
      }

      if length_in(sum) > max_length { break }
      pending |= bits_in(group) >> pending_bits
      pending_bits += length_in(sum)
      output.store_be64(written, pending)
      taken += width * lookups
      written += pending_bits >> 3
      pending = pending <<% (pending_bits & ~7)
      pending_bits &= 7
    }

    symbol = block.get(taken) else break
    taken += 1
    pending |= bits_in(spellings[symbol]) >> pending_bits
    pending_bits += length_in(spellings[symbol])
    while pending_bits >= 8 {
      output[written] = u8(pending >> 56)
      written += 1
      pending = pending <<% 8
      pending_bits -= 8
    }
  }

  u8(pending >> 56)
}
