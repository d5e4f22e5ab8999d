// Writes data as one unbroken stream of words.

part proofs/encoder

import parallel
import cpu/simd512
import ./bits {
  bit_moves, bit_of, load_shows, or_has_bits, shift_moves_bits, shows, top_bit, top_byte_shows,
}
import ./byte_map { ByteMap }
import ./code { Code, max_length }
import ./spellings {
  Spellings, are_spellings, begins_with, bits_in, length_in, spellings_of, spells,
}
import ./stream { Stream }
import ./writing { bits_for, first_missing, is_packed, spelling_of, writes_in_parts, zeros }

// Enough work to be worth handing to a thread. Nothing in the stream shows where a block ended.
const min_block_size = 1 << 20

// Large data gets large blocks, so that two threads seldom have the same page of new memory
// cleared.
const max_block_count = 64

// With less data than this, a table of every pair of symbols costs more to fill than it saves.
const min_size_for_pairs = 1 << 19

// A stream that owns its bytes. The last one is padded with zeros.
pub type Encoded { pub readonly bytes: List<u8>, pub readonly bit_count: Size }
  where bit_count <= 8 * bytes.size

pub fn Encoded.stream(self) -> Stream { Stream { bytes: @bytes, bit_count: @bit_count } }

// Whether the stream is these bits, in as few bytes as they need.
pub spec fn Encoded.has_just(self, bits: [Bool]) -> Bool {
  @bit_count == bits.size and @bytes.size == bits.size.ceil_div(8) and is_packed(@bytes, bits)
}

// The data has a byte that the code has no word for. This is the first such byte.
pub data MissingWord { symbol: u8 }

pub MissingWord is Shown {
  fn text(self) -> Text { "the code has no word for symbol {@symbol}" }
}

// Returns the spelling of each two symbols, of which the first is the index's low byte. A pair that
// doesn't fit just has a length that's too large.
simd fn pairs_of(spellings: Spellings) -> List<u64> {
  proved require every spelling in spellings { length_in(spelling) <= max_length }
  claim are_pairs(result, spellings)

  var pairs = List.filled(1 << 16, u64(0))
  for second in 0..256 {
    for first, edit pair in pairs.chunk(second, 256) {
      shift = length_in(spellings[first])
      length = shift + length_in(spellings[second])
      bits = bits_in(spellings[first]) | (bits_in(spellings[second]) >> shift)
      pair = if length <= max_length { bits | u64(length) } else { max_length + 1 }
    }
  }

  pairs
}

// How the work is done, which never changes the result.
pub data Plan { block_size: Size where it > 0, has_pairs: Bool }

fn plan_for(size: Size) -> Plan {
  Plan {
    block_size: max(min_block_size, size.ceil_div(max_block_count)),
    has_pairs: size >= min_size_for_pairs,
  }
}

pub fn encode(code: Code, data: [u8]) -> Encoded fails MissingWord {
  claim if first_missing(code, data) is some(first) {
    fails MissingWord(missing) and missing.symbol == first
  } else {
    succeeds and result.has_just(bits_for(code, data))
  }

  (bytes, bit_count) = encode_after(0, code, data)
  Encoded { bytes, bit_count }
}

// Returns `skipped` zero bits followed by the stream, and how many bits the stream has.
pub fn encode_after(skipped: Size, code: Code, data: [u8], plan: Plan? = none) -> (List<u8>, Size)
    fails MissingWord {
  spec all = zeros(skipped) + bits_for(code, data)

  claim if first_missing(code, data) is some(first) {
    fails MissingWord(missing) and missing.symbol == first
  } else {
    succeeds
      and result.1 == bits_for(code, data).size
      and result.0.size == all.size.ceil_div(8)
      and is_packed(result.0, all)
  }

  Plan { block_size, has_pairs } = (plan else plan_for(data.size))
  spellings = spellings_of(code)
  blocks = blocks_of(data, block_size)
  proof blocks_miss_words(code, spellings, data, block_size, blocks)
  sizes = measure_each(spellings, blocks)
  prove every i, block in blocks {
    first_unspelled(spellings, block) is none and sizes[i] == bits_for(code, block).size
  } by {
    size_is_measured(code, spellings, block)
  }

  prove first_missing(code, data) is none by {
    blocks_have_words(spellings, data, block_size, blocks, blocks.size)
  }

  var starts: List<Size> = [skipped]
  for i, bit_count in sizes {
    invariant starts.size == i + 1 and every j, start in starts {
      start == skipped + bits_for(code, data[0..cut(data, block_size, j)]).size
    }

    proof writes_in_parts(code, data, 0, cut(data, block_size, i), cut(data, block_size, i + 1))
    starts.push(starts[i] + bit_count)
  }

  proof blocks_start(code, data, block_size, blocks, starts, skipped)
  pairs = if has_pairs { pairs_of(spellings) } else { [] }
  (
    write_blocks(spellings, pairs, blocks, starts, proof_only(code), proof_only(all)),
    starts[blocks.size] - skipped,
  )
}

// Fails as encoding would, without writing anything.
pub fn check_words(code: Code, data: [u8]) fails MissingWord {
  claim if first_missing(code, data) is some(first) {
    fails MissingWord(missing) and missing.symbol == first
  } else {
    succeeds
  }

  block_size = plan_for(data.size).block_size
  spellings = spellings_of(code)
  blocks = blocks_of(data, block_size)
  proof blocks_miss_words(code, spellings, data, block_size, blocks)
  _ = measure_each(spellings, blocks)
}

fn blocks_of(data: [u8], block_size: Size) -> List<[u8]> {
  require block_size > 0
  claim are_blocks(result, data, block_size)

  List.filled_by(data.size.ceil_div(block_size), i => data.chunk_up_to(i, block_size))
}

fn measure_each(spellings: Spellings, blocks: [[u8]]) -> List<Size> fails MissingWord {
  claim if succeeds {
    result.size == blocks.size and every i, block in blocks {
      first_unspelled(spellings, block) is none
        and result[i] == block.sum(symbol => length_in(spellings[symbol]))
    }
  }

  claim if fails MissingWord(missing) {
    any i in 0..blocks.size {
      first_unspelled(spellings, blocks[i]) == missing.symbol
        and every j in 0..i { first_unspelled(spellings, blocks[j]) is none }
    }
  }

  parallel.map(blocks, block => measure(spellings, block))
}

// Writes each block from its bit in `starts` on. A byte that blocks share belongs to the last of
// them. The others hand over their bits of it.
fn write_blocks(
  spellings: Spellings,
  pairs: [u64],
  blocks: [[u8]],
  starts: [Size],
  code: ProofOnly<Code>,
  all: ProofOnly<List<Bool>>,
) -> List<u8> {
  proved require are_spellings(spellings, code), pairs.is_empty() or are_pairs(pairs, spellings)
  proved require are_starts(starts, all), starts.size == blocks.size + 1
  proved require every i, block in blocks { bits_for(code, block) == all[starts[i]..starts[i + 1]] }
  claim result.size == all.size.ceil_div(8) and is_packed(result, all)

  var bytes = List.filled(starts[blocks.size].ceil_div(8), u8(0))
  bounds = starts.map(start => start / 8)
  leftovers = parallel.map_parts(edit bytes, bounds, (i, edit output) => {
    invariant every j in 0..i {
      is_packed(bytes[bounds[j]..bounds[j + 1]], share_of(all, starts[j], starts[j + 1]))
    }

    invariant every k, byte in bytes { bounds[0] <= k < bounds[i] or byte == 0 }

    leftover = write_block(spellings, pairs, blocks[i], starts[i] % 8, edit output, code)
    proof splits_off_leftover(output, leftover, all, starts[i], starts[i + 1])
    leftover
  })

  prove every i, leftover in leftovers { is_leftover(leftover, all, starts[i], starts[i + 1]) }
  proof lacks_only_leftovers(bytes, all, starts, blocks.size)
  for i, leftover in leftovers {
    // No bit is wrong, and only the later blocks' leftovers are missing.
    invariant is_merged(bytes, all, starts, i)

    spec before = bytes
    if starts[i + 1] % 8 != 0 { bytes[bounds[i + 1]] |= leftover }
    proof merges(bytes, before, all, starts, i, leftover)
  }

  bytes
}

// Returns how many bits the block's words take.
simd fn measure(spellings: Spellings, block: [u8]) -> Size fails MissingWord {
  claim if first_unspelled(spellings, block) is some(first) {
    fails MissingWord(missing) and missing.symbol == first
  } else {
    succeeds and result == block.sum(symbol => length_in(spellings[symbol]))
  }

  simd512.enable()
  length_of = ByteMap.of(symbol => u8(length_in(spellings[symbol])))
  var total = 0, shortest = [u8(1); 64]
  for i in 0..block.size / 64 {
    invariant total == block[..64 * i].sum(symbol => length_in(spellings[symbol]))
    invariant shortest.has(0) == block[..64 * i].any(symbol => length_in(spellings[symbol]) == 0)

    block.prefetch(64 * i + 4096)
    var lengths = [u8(0); 64]
    for k in 0..64 { lengths[k] = length_of.get(block[64 * i + k]) }
    var sum: u16 = 0
    for k in 0..64 {
      invariant total + sum == block[..64 * i + k].sum(symbol => length_in(spellings[symbol]))

      sum += lengths[k]
    }

    for k in 0..64 {
      invariant shortest.has(0)
        == block[..64 * i + k].any(symbol => length_in(spellings[symbol]) == 0)

      shortest[k] = min(shortest[k], lengths[k])
    }

    total += sum
  }

  // If one of those symbols had no word, they're looked at again to see which.
  rest = if shortest.has(0) { block } else { block[block.size.round_down(64)..] }
  for symbol in rest {
    length = length_in(spellings[symbol])
    if length == 0 { fail MissingWord { symbol } }
    total += length
  }

  total
}

// Writes `skipped` zeros and then the block's words to `output`, which is just long enough for
// their whole bytes. Returns the bits that are left over, at the top of a byte.
fn write_block(
  spellings: Spellings,
  pairs: [u64],
  block: [u8],
  skipped: Int,
  edit output: [u8],
  code: ProofOnly<Code>,
) -> u8 {
  proved require 0 <= skipped < 8, pairs.is_empty() or are_pairs(pairs, spellings)
  proved require are_spellings(spellings, code),
    output.size == (skipped + bits_for(code, block).size) / 8
  claim is_packed(output + [result], zeros(skipped) + bits_for(code, block))

  // Each group is as large as nearly always fits in a u64.
  if pairs.is_empty() or output.size > block.size + block.size / 16 {
    write_groups<1, 4>(spellings, spellings, block, skipped, edit output, code)
  } else if 10 * output.size > 7 * block.size {
    write_groups<2, 3>(spellings, pairs, block, skipped, edit output, code)
  } else {
    write_groups<2, 4>(spellings, pairs, block, skipped, edit output, code)
  }
}

// Looks up `width` symbols at a time in `table`, and writes a group of `lookups` of those with one
// store.
simd fn write_groups<width, lookups>(
  spellings: Spellings,
  table: [u64],
  block: [u8],
  skipped: Int,
  edit output: [u8],
  code: ProofOnly<Code>,
) -> u8 {
  require 0 <= skipped < 8, table.size == 1 << (8 * width)
  proved require if width == 1 { table == spellings } else { are_pairs(table, spellings) }
  proved require are_spellings(spellings, code),
    output.size == (skipped + bits_for(code, block).size) / 8
  claim is_packed(output + [result], zeros(skipped) + bits_for(code, block))

  var pending = u64(0), pending_bits = skipped
  var taken: Size = 0, written: Size = 0
  last_taken = block.size - width * lookups
  last_written = output.size - 8
  proof starts_writing(output, skipped, code, block)
  while taken < block.size {
    invariant has_written(
      output,
      written,
      pending,
      pending_bits,
      zeros(skipped) + bits_for(code, block[0..taken]),
    )

    while taken <= last_taken and written <= last_written {
      block.prefetch(taken + 2048)
      var group = u64(0), sum = u64(0)
      for k in 0..lookups {
        invariant is_group(group, sum, k, bits_for(code, block[taken..taken + width * k]))

        index = if width == 1 { Int(block[taken + k]) } else { Int(block.load_le16(taken + 2 * k)) }
        proof {
          at = taken + width * k
          looks_up(table[index], spellings, code, block, at, width)
          writes_in_parts(code, block, taken, at, at + width)
          joins_group(
            group,
            sum,
            k,
            bits_for(code, block[taken..at]),
            table[index],
            bits_for(code, block[at..at + width]),
          )
        }

        group |= table[index] >> Int(sum & 63)
        sum = sum +% table[index]
      }

      if length_in(sum) > max_length { break }
      spec before = output
      spec so_far = zeros(skipped) + bits_for(code, block[0..taken + width * lookups])
      proof {
        writes_in_parts(code, block, 0, taken, taken + width * lookups)
        adds_bits(
          output,
          written,
          pending,
          pending_bits,
          zeros(skipped) + bits_for(code, block[0..taken]),
          group,
          bits_for(code, block[taken..taken + width * lookups]),
        )
      }

      pending |= bits_in(group) >> pending_bits
      pending_bits += length_in(sum)
      output.store_be64(written, pending)
      proof {
        load_shows(output, 8 * written)
        flushes(output, before, written, pending, pending_bits, so_far, pending_bits >> 3)
      }

      taken += width * lookups
      written += pending_bits >> 3
      pending = pending <<% (pending_bits & ~7)
      pending_bits &= 7
    }

    symbol = block.get(taken) else break
    proof {
      writes_in_parts(code, block, 0, taken + 1, block.size)
      adds_bits(
        output,
        written,
        pending,
        pending_bits,
        zeros(skipped) + bits_for(code, block[0..taken]),
        spellings[symbol],
        spelling_of(code, symbol),
      )
    }

    taken += 1
    pending |= bits_in(spellings[symbol]) >> pending_bits
    pending_bits += length_in(spellings[symbol])
    spec so_far = zeros(skipped) + bits_for(code, block[0..taken])
    while pending_bits >= 8 {
      spec before = output
      output[written] = u8(pending >> 56)
      proof {
        top_byte_shows(pending, output, written)
        flushes(output, before, written, pending, pending_bits, so_far, 1)
      }

      written += 1
      pending = pending <<% 8
      pending_bits -= 8
    }
  }

  proof ends_writing(output, pending, pending_bits, zeros(skipped) + bits_for(code, block))
  u8(pending >> 56)
}
