// Writes data as one unbroken stream of words.

part proofs/encoder

import parallel
import cpu/simd512
import ./bits {
  bit_moves, bit_of, load_shows, or_has_bits, shift_moves_bits, shows, top_bit, top_byte_shows,
}
import ./byte_map { ByteMap }
import ./code { Code, Word, max_length, words_differ }
import ./stream { Stream }
import ./writing {
  bits_for, first_missing, is_packed, size_is_sum, spelling_of, word_for, word_is_for_symbol,
  writes_in_parts, writes_one_more, zeros,
}

// Enough work to be worth handing to a thread. Nothing in the stream shows where a block ended.
const min_block_size = 1 << 20

// Large data gets large blocks, so that two threads seldom have the same page of new memory
// cleared.
const max_block_count = 64

// With less data than this, a table of every pair of symbols costs more to fill than it saves.
const min_size_for_pairs = 1 << 19

// A stream that owns its bytes. The last one is padded with zeros.
pub type Encoded { pub readonly bytes: List<u8>, pub readonly bit_count: Size }
  where bit_count <= 8 * bytes.size

pub fn Encoded.stream(self) -> Stream { Stream { bytes: @bytes, bit_count: @bit_count } }

// The data has a byte that the code has no word for. This is the first such byte.
pub data MissingWord { symbol: u8 }

pub MissingWord is Shown {
  fn text(self) -> Text { "the code has no word for symbol {@symbol}" }
}

// Each symbol's word, at the top of a u64, with its length in the lowest byte. A symbol with no
// word has zeros. A few of these can be joined with shifts and added up, each for one of its parts.
type Spellings = [u64; 256]

inline fn length_in(spelling: u64) -> Int { Int(spelling & 0xFF) }
inline fn bits_in(spelling: u64) -> u64 { spelling & ~u64(0xFF) }

fn spellings_of(code: Code) -> Spellings {
  claim are_spellings(result, code)

  var spellings: Spellings = [0; 256]
  for done, word in code.words {
    invariant every symbol: u8 {
      spellings[symbol]
        == if word_for(code, symbol) is some(own) and code.words[..done].has(own) {
          own.aligned() | u64(own.length)
        } else {
          0
        }
    }

    proof word_is_for_symbol(code, word)
    spellings[word.symbol] = word.aligned() | u64(word.length)
  }

  prove every symbol: u8 { spells(spellings[symbol], spelling_of(code, symbol)) } by {
    word_is_spelled(code, symbol)
  }

  spellings
}

// Returns the spelling of each two symbols, of which the first is the index's low byte. A pair that
// doesn't fit just has a length that's too large.
simd fn pairs_of(spellings: Spellings) -> List<u64> {
  proved require every spelling in spellings { length_in(spelling) <= max_length }
  claim are_pairs(result, spellings)

  var pairs = List.filled(1 << 16, u64(0))
  for second in 0..256 {
    invariant pairs.size == 1 << 16
      and every i in 0..256 * second { pairs[i] == pair_of(spellings[i % 256], spellings[i / 256]) }

    for first, edit pair in pairs.chunk(second, 256) {
      shift = length_in(spellings[first])
      length = shift + length_in(spellings[second])
      bits = bits_in(spellings[first]) | (bits_in(spellings[second]) >> shift)
      pair = if length <= max_length { bits | u64(length) } else { max_length + 1 }
    }
  }

  pairs
}

// How the work is done, which never changes the result.
pub data Plan { block_size: Size where it > 0, has_pairs: Bool }

fn plan_for(size: Size) -> Plan {
  Plan {
    block_size: max(min_block_size, size.ceil_div(max_block_count)),
    has_pairs: size >= min_size_for_pairs,
  }
}

pub fn encode(code: Code, data: [u8]) -> Encoded fails MissingWord {
  (bytes, bit_count) = encode_after(0, code, data)
  Encoded { bytes, bit_count }
}

// Returns `skipped` zero bytes followed by the stream, and how many bits the stream has.
pub fn encode_after(skipped: Size, code: Code, data: [u8], plan: Plan? = none) -> (List<u8>, Size)
    fails MissingWord {
  Plan { block_size, has_pairs } = (plan else plan_for(data.size))
  spellings = spellings_of(code)
  blocks = data.chunks(block_size).list()
  var starts: List<Size> = [8 * skipped]
  for i, bit_count in parallel.map(blocks, block => measure(spellings, block)) {
    starts.push(starts[i] + bit_count)
  }

  // A byte that blocks share belongs to the last of them. The others hand over their bits of it.
  end = starts[blocks.size]
  var bytes = List.filled(end.ceil_div(8), u8(0))
  bounds = starts.map(start => start / 8)
  pairs = if has_pairs { pairs_of(spellings) } else { [] }
  proved_code: ProofOnly<Code> = proof_only(code)
  leftovers = parallel.map_parts(edit bytes, bounds, (i, edit output) => {
    write_block(spellings, pairs, blocks[i], starts[i] % 8, edit output, proved_code)
  })

  for i, leftover in leftovers {
    if starts[i + 1] % 8 != 0 { bytes[bounds[i + 1]] |= leftover }
  }

  (bytes, end - 8 * skipped)
}

// Returns how many bits the block's words take.
simd fn measure(spellings: Spellings, block: [u8]) -> Size fails MissingWord {
  claim if block.first_where(symbol => length_in(spellings[symbol]) == 0) is some(first) {
    fails MissingWord(missing) and missing.symbol == first
  } else {
    succeeds and result == block.sum(symbol => length_in(spellings[symbol]))
  }

  simd512.enable()
  length_of = ByteMap.of(symbol => u8(length_in(spellings[symbol])))
  var total = 0, shortest = [u8(1); 64]
  for i in 0..block.size / 64 {
    invariant total == block[..64 * i].sum(symbol => length_in(spellings[symbol]))
    invariant shortest.has(0) == block[..64 * i].any(symbol => length_in(spellings[symbol]) == 0)

    block.prefetch(64 * i + 4096)
    var lengths = [u8(0); 64]
    for k in 0..64 { lengths[k] = length_of.get(block[64 * i + k]) }
    var sum: u16 = 0
    prove every k in 0..64 { lengths[k] == length_in(spellings[block[64 * i + k]]) }
    for k in 0..64 {
      invariant total + sum == block[..64 * i + k].sum(symbol => length_in(spellings[symbol]))

      sum += lengths[k]
    }

    for k in 0..64 {
      invariant shortest.has(0)
        == block[..64 * i + k].any(symbol => length_in(spellings[symbol]) == 0)

      shortest[k] = min(shortest[k], lengths[k])
    }

    total += sum
  }

  // If one of those symbols had no word, they're looked at again to see which.
  rest = if shortest.has(0) { block } else { block[block.size.round_down(64)..] }
  for symbol in rest {
    length = length_in(spellings[symbol])
    if length == 0 { fail MissingWord { symbol } }
    total += length
  }

  total
}

// Writes `skipped` zeros and then the block's words to `output`, which is just long enough for
// their whole bytes. Returns the bits that are left over, at the top of a byte.
fn write_block(
  spellings: Spellings,
  pairs: [u64],
  block: [u8],
  skipped: Int,
  edit output: [u8],
  code: ProofOnly<Code>,
) -> u8 {
  proved require 0 <= skipped < 8, pairs.is_empty() or are_pairs(pairs, spellings)
  proved require are_spellings(spellings, code),
    output.size == (skipped + bits_for(code, block).size) / 8
  claim is_packed(output + [result], zeros(skipped) + bits_for(code, block))

  // Each group is as large as nearly always fits in a u64.
  if pairs.is_empty() or output.size > block.size + block.size / 16 {
    write_groups<1, 4>(spellings, spellings, block, skipped, edit output, code)
  } else if 10 * output.size > 7 * block.size {
    write_groups<2, 3>(spellings, pairs, block, skipped, edit output, code)
  } else {
    write_groups<2, 4>(spellings, pairs, block, skipped, edit output, code)
  }
}

// Looks up `width` symbols at a time in `table`, and writes a group of `lookups` of those with one
// store.
simd fn write_groups<width, lookups>(
  spellings: Spellings,
  table: [u64],
  block: [u8],
  skipped: Int,
  edit output: [u8],
  code: ProofOnly<Code>,
) -> u8 {
  require 0 <= skipped < 8, table.size == 1 << (8 * width)
  proved require if width == 1 { table == spellings } else { are_pairs(table, spellings) }
  proved require are_spellings(spellings, code),
    output.size == (skipped + bits_for(code, block).size) / 8
  claim is_packed(output + [result], zeros(skipped) + bits_for(code, block))

  var pending = u64(0), pending_bits = skipped
  var taken: Size = 0, written: Size = 0
  last_taken = block.size - width * lookups
  last_written = output.size - 8
  proof starts_writing(output, skipped, code, block)
  while taken < block.size {
    invariant taken <= block.size and 0 <= pending_bits < 8
    invariant has_written(
      output,
      written,
      pending,
      pending_bits,
      zeros(skipped) + bits_for(code, block[0..taken]),
    )

    while taken <= last_taken and written <= last_written {
      invariant taken <= block.size and 0 <= pending_bits < 8
      invariant has_written(
        output,
        written,
        pending,
        pending_bits,
        zeros(skipped) + bits_for(code, block[0..taken]),
      )

      block.prefetch(taken + 2048)
      var group = u64(0), sum = u64(0)
      proof starts_group(code, block, taken)
      for k in 0..lookups {
        invariant is_group(group, sum, k, bits_for(code, block[taken..taken + width * k]))

        index = if width == 1 { Int(block[taken + k]) } else { Int(block.load_le16(taken + 2 * k)) }
        proof {
          at = taken + width * k
          looks_up(table[index], spellings, code, block, at, width)
          writes_in_parts(code, block, taken, at, at + width)
          joins_group(
            group,
            sum,
            k,
            bits_for(code, block[taken..at]),
            table[index],
            bits_for(code, block[at..at + width]),
          )
        }

        group |= table[index] >> Int(sum & 63)
        sum = sum +% table[index]
      }

      if length_in(sum) > max_length { break }
      spec before = output
      spec so_far = zeros(skipped) + bits_for(code, block[0..taken + width * lookups])
      proof {
        writes_in_parts(code, block, 0, taken, taken + width * lookups)
        adds_bits(
          output,
          written,
          pending,
          pending_bits,
          zeros(skipped) + bits_for(code, block[0..taken]),
          group,
          bits_for(code, block[taken..taken + width * lookups]),
        )
      }

      pending |= bits_in(group) >> pending_bits
      pending_bits += length_in(sum)
      output.store_be64(written, pending)
      proof {
        load_shows(output, 8 * written)
        flushes(output, before, written, pending, pending_bits, so_far, pending_bits >> 3)
      }

      taken += width * lookups
      written += pending_bits >> 3
      pending = pending <<% (pending_bits & ~7)
      pending_bits &= 7
    }

    symbol = block.get(taken) else break
    proof {
      writes_one_more(code, block, 0, taken)
      writes_in_parts(code, block, 0, taken + 1, block.size)
      adds_bits(
        output,
        written,
        pending,
        pending_bits,
        zeros(skipped) + bits_for(code, block[0..taken]),
        spellings[symbol],
        spelling_of(code, symbol),
      )
    }

    taken += 1
    pending |= bits_in(spellings[symbol]) >> pending_bits
    pending_bits += length_in(spellings[symbol])
    spec so_far = zeros(skipped) + bits_for(code, block[0..taken])
    while pending_bits >= 8 {
      invariant has_written(output, written, pending, pending_bits, so_far)

      spec before = output
      output[written] = u8(pending >> 56)
      proof {
        top_byte_shows(pending, output, written)
        flushes(output, before, written, pending, pending_bits, so_far, 1)
      }

      written += 1
      pending = pending <<% 8
      pending_bits -= 8
    }
  }

  prove block[0..taken] == block
  proof ends_writing(output, pending, pending_bits, zeros(skipped) + bits_for(code, block))
  u8(pending >> 56)
}
