part of encoder

proof fn mask_has_bits(number: u64, i: Int) {
  claim top_bit(bits_in(number), i) == (i < max_length and top_bit(number, i))
}

proof fn same_beginning(a: u64, b: u64, bits: [Bool]) {
  require begins_with(a, bits), bits_in(a) == bits_in(b)
  claim begins_with(b, bits)
}

proof fn joins(a: u64, first: [Bool], b: u64, second: [Bool]) {
  require begins_with(a, first), begins_with(b, second), first.size + second.size <= max_length
  claim begins_with(a | (b >> first.size), first + second)

  prove every i in 0..max_length {
    top_bit(a | (b >> first.size), i) == ((first + second).get(i) else false)
  } by {
    or_has_bits(a, b, first.size, i)
  }
}

spec fn pair_of(first: u64, second: u64) -> u64 {
  length = length_in(first) + length_in(second)
  if length > max_length { return max_length + 1 }
  bits_in(first) | (bits_in(second) >> length_in(first)) | u64(length)
}

spec fn are_pairs(pairs: [u64], spellings: Spellings) -> Bool {
  pairs.size == 1 << 16
    and every i, pair in pairs { pair == pair_of(spellings[i % 256], spellings[i / 256]) }
}

// Whether a number spells these bits, or else has a length that's too large.
spec fn may_spell(spelling: u64, bits: [Bool]) -> Bool {
  spells(spelling, bits) or length_in(spelling) == max_length + 1
}

proof fn looks_up(found: u64, spellings: Spellings, code: Code, block: [u8], at: Int, width: Int) {
  require are_spellings(spellings, code), 1 <= width <= 2, 0 <= at <= block.size - width
  require found
    == if width == 1 {
      spellings[block[at]]
    } else {
      pair_of(spellings[block[at]], spellings[block[at + 1]])
    }

  claim may_spell(found, bits_for(code, block[at..at + width]))

  if width == 2 {
    pair_spells(
      spellings[block[at]],
      spelling_of(code, block[at]),
      spellings[block[at + 1]],
      spelling_of(code, block[at + 1]),
    )
  }
}

proof fn pair_spells(a: u64, first: [Bool], b: u64, second: [Bool]) {
  require spells(a, first), spells(b, second)
  claim may_spell(pair_of(a, b), first + second)

  if first.size + second.size <= max_length {
    same_beginning(a, bits_in(a), first)
    joins(bits_in(a), first, bits_in(b), second)
    both = bits_in(a) | (bits_in(b) >> first.size)
    prove every i in max_length..64 { not top_bit(both, i) } by {
      or_has_bits(bits_in(a), bits_in(b), first.size, i)
      mask_has_bits(b, i - first.size)
    }

    length_fills_low_byte(both, u8(first.size + second.size))
  }
}

proof fn length_fills_low_byte(number: u64, length: u8) {
  require number & 0xFF == 0
  claim length_in(number | u64(length)) == length
    and bits_in(number | u64(length)) == bits_in(number)
}

// Whether `count` lookups have made a group of these bits, unless they don't fit. Their lengths
// never overflow the lowest byte of their sum.
spec fn is_group(group: u64, sum: u64, count: Int, bits: [Bool]) -> Bool {
  length_in(sum) <= (max_length + 1) * count
    and if length_in(sum) <= max_length { begins_with(group, bits) and bits.size == length_in(sum) }
}

proof fn joins_group(group: u64, sum: u64, count: Int, bits: [Bool], spelling: u64, more: [Bool]) {
  require count <= 3, is_group(group, sum, count, bits), may_spell(spelling, more)
  claim is_group(group | (spelling >> Int(sum & 63)), sum +% spelling, count + 1, bits + more)

  if length_in(sum) + length_in(spelling) <= max_length { joins(group, bits, spelling, more) }
}

// Whether the bits are in the output's first `written` bytes, and then at the top of `pending`.
spec fn has_written(
  output: [u8],
  written: Int,
  pending: u64,
  pending_bits: Int,
  bits: [Bool],
) -> Bool {
  opaque

  claim if result {
    bits.size == 8 * written + pending_bits
      and 0 <= pending_bits < 64
      and 0 <= written <= output.size
  }

  bits.size == 8 * written + pending_bits
    and 0 <= pending_bits < 64
    and 0 <= written <= output.size
    and (every i in 0..8 * written { bit_of(output, i) == bits[i] })
    and every i in 0..64 {
      top_bit(pending, i) == (bits.get(8 * written + i) else false)
    }
}

proof fn starts_writing(output: [u8], skipped: Int, code: Code, block: [u8]) {
  require 0 <= skipped < 8
  claim has_written(output, 0, 0, skipped, zeros(skipped) + bits_for(code, block[0..0]))
}

proof fn adds_bits(
  output: [u8],
  written: Int,
  pending: u64,
  pending_bits: Int,
  bits: [Bool],
  number: u64,
  more: [Bool],
) {
  spec longer = pending | (bits_in(number) >> pending_bits)

  require 0 <= pending_bits < 8,
    has_written(output, written, pending, pending_bits, bits),
    begins_with(number, more)

  claim has_written(output, written, longer, pending_bits + more.size, bits + more)

  prove every i in 0..64 {
    top_bit(longer, i) == ((bits + more).get(8 * written + i) else false)
  } by {
    mask_has_bits(number, i - pending_bits)
  }
}

proof fn flushes(
  after: [u8],
  before: [u8],
  written: Int,
  pending: u64,
  pending_bits: Int,
  bits: [Bool],
  count: Int,
) {
  require has_written(before, written, pending, pending_bits, bits), 0 <= 8 * count <= pending_bits
  require written + count <= after.size,
    after[..written] == before[..written],
    shows(pending, after, 8 * written, 8 * count)
  claim has_written(after, written + count, pending <<% (8 * count), pending_bits - 8 * count, bits)

  prove every i in 0..64 {
    top_bit(pending <<% (8 * count), i) == (bits.get(8 * (written + count) + i) else false)
  } by {
    shift_moves_bits(pending, 8 * count, i)
  }
}

proof fn ends_writing(output: [u8], pending: u64, pending_bits: Int, bits: [Bool]) {
  spec bytes = output + [u8(pending >> 56)]

  require has_written(output, output.size, pending, pending_bits, bits)

  claim is_packed(bytes, bits)
}

// Where block number `i` starts.
spec fn cut(data: [u8], block_size: Int, i: Int) -> Int { (i * block_size).clamp(0, data.size) }

spec fn are_blocks(blocks: [[u8]], data: [u8], block_size: Int) -> Bool {
  block_size > 0 and cut(data, block_size, blocks.size) == data.size and every i, block in blocks {
    block == data[cut(data, block_size, i)..cut(data, block_size, i + 1)]
  }
}

spec fn first_unspelled(spellings: Spellings, data: [u8]) -> u8? {
  opaque
  data.first_where(symbol => length_in(spellings[symbol]) == 0)
}

// The first byte with no word is the first in the first block that has one.
proof fn blocks_miss_words(
  code: Code,
  spellings: Spellings,
  data: [u8],
  block_size: Int,
  blocks: [[u8]],
) {
  require are_spellings(spellings, code), are_blocks(blocks, data, block_size)
  claim every i in 0..blocks.size + 1 {
    if every j in 0..i { first_unspelled(spellings, blocks[j]) is none } {
      if i == blocks.size {
        first_missing(code, data) is none
      } else {
        first_unspelled(spellings, blocks[i]) is none
          or first_unspelled(spellings, blocks[i]) == first_missing(code, data)
      }
    }
  } by {
    if every j in 0..i { first_unspelled(spellings, blocks[j]) is none } {
      blocks_have_words(spellings, data, block_size, blocks, i)
    }
  }
}

proof fn blocks_have_words(
  spellings: Spellings,
  data: [u8],
  block_size: Int,
  blocks: [[u8]],
  count: Int,
) {
  require are_blocks(blocks, data, block_size), 0 <= count <= blocks.size
  require every j in 0..count { first_unspelled(spellings, blocks[j]) is none }
  claim every n in 0..cut(data, block_size, count) { length_in(spellings[data[n]]) != 0 }
  decreases count

  if count > 0 {
    blocks_have_words(spellings, data, block_size, blocks, count - 1)
  }
}

proof fn size_is_measured(code: Code, spellings: Spellings, block: [u8]) {
  require are_spellings(spellings, code)
  claim block.sum(symbol => length_in(spellings[symbol])) == bits_for(code, block).size
}

// Whether these places divide up some bits, which are zeros before the first.
spec fn are_starts(starts: [Size], all: [Bool]) -> Bool {
  starts.last() == all.size
    and (every j, start in starts {
      start <= all.size and every i in 0..j { starts[i] <= start }
    })
    and every at in 0..starts[0] { not all[at] }
}

proof fn blocks_start(
  code: Code,
  data: [u8],
  block_size: Int,
  blocks: [[u8]],
  starts: [Size],
  skipped: Size,
) {
  spec all = zeros(skipped) + bits_for(code, data)

  require are_blocks(blocks, data, block_size), starts.size == blocks.size + 1
  require every j, start in starts {
    start == skipped + bits_for(code, data[0..cut(data, block_size, j)]).size
  }

  claim are_starts(starts, all)
  claim every i, block in blocks { bits_for(code, block) == all[starts[i]..starts[i + 1]] }

  prove every j in 0..starts.size {
    every i in 0..j { starts[i] <= starts[j] }
  } by {
    writes_in_parts(code, data, 0, cut(data, block_size, i), cut(data, block_size, j))
  }

  prove every i, block in blocks { bits_for(code, block) == all[starts[i]..starts[i + 1]] } by {
    writes_in_parts(code, data, 0, cut(data, block_size, i), cut(data, block_size, i + 1))
    writes_in_parts(code, data, 0, cut(data, block_size, i + 1), data.size)
  }
}

// What a block writes, from the start of the byte that it begins in.
spec fn share_of(all: [Bool], start: Int, end: Int) -> [Bool] {
  if 0 <= start <= end <= all.size { zeros(start % 8) + all[start..end] } else { [] }
}

spec fn is_own_bit(all: [Bool], start: Int, end: Int, at: Int) -> Bool {
  start <= at < end and (all.get(at) else false)
}

spec fn is_leftover(leftover: u8, all: [Bool], start: Int, end: Int) -> Bool {
  opaque
  every i in 0..8 {
    bit_of([leftover], i) == is_own_bit(all, start, end, end / 8 * 8 + i)
  }
}

proof fn splits_off_leftover(output: [u8], leftover: u8, all: [Bool], start: Int, end: Int) {
  spec share = share_of(all, start, end)

  require 0 <= start <= end <= all.size,
    output.size == end / 8 - start / 8,
    is_packed(output + [leftover], share)

  claim is_packed(output, share) and is_leftover(leftover, all, start, end)

  prove every i in 0..8 {
    bit_of([leftover], i) == is_own_bit(all, start, end, end / 8 * 8 + i)
  }
}

// Whether the bytes have no wrong bit, and only lack the leftovers from block number `done` on.
spec fn is_merged(bytes: [u8], all: [Bool], starts: [Size], done: Int) -> Bool {
  opaque

  claim if result { bytes.size == all.size.ceil_div(8) }

  0 <= done < starts.size
    and bytes.size == all.size.ceil_div(8)
    and (every at in 0..8 * bytes.size {
      if bit_of(bytes, at) {
        all.get(at) else false
      } else {
        at >= starts[done] or not (all.get(at) else false)
      }
    })
    and every i in 0..starts.size - 1 { has_own_bits(bytes, all, starts[i], starts[i + 1]) }
}

spec fn has_own_bits(bytes: [u8], all: [Bool], start: Int, end: Int) -> Bool {
  every at in start..end / 8 * 8 {
    if all.get(at) else false { bit_of(bytes, at) }
  }
}

spec fn has_parts(bytes: [u8], all: [Bool], starts: [Size]) -> Bool {
  are_starts(starts, all)
    and bytes.size == all.size.ceil_div(8)
    and (every j in 0..starts.size - 1 {
      is_packed(bytes[starts[j] / 8..starts[j + 1] / 8], share_of(all, starts[j], starts[j + 1]))
    })
    and every k, byte in bytes { starts[0] / 8 <= k < all.size / 8 or byte == 0 }
}

proof fn part_has_bits(bytes: [u8], all: [Bool], start: Int, end: Int) {
  require 0 <= start <= end <= all.size, end / 8 <= bytes.size
  require is_packed(bytes[start / 8..end / 8], share_of(all, start, end))
  claim every at in start / 8 * 8..end / 8 * 8 {
    bit_of(bytes, at) == is_own_bit(all, start, end, at)
  } by {
    bit_moves(bytes, bytes[start / 8..end / 8], start / 8, at - start / 8 * 8)
  }
}

proof fn has_no_wrong_bit(bytes: [u8], all: [Bool], starts: [Size], count: Int) {
  require has_parts(bytes, all, starts), 0 <= count < starts.size
  claim every at in starts[0] / 8 * 8..starts[count] / 8 * 8 {
    if bit_of(bytes, at) { all.get(at) else false }
  }

  decreases count

  if count > 0 {
    has_no_wrong_bit(bytes, all, starts, count - 1)
    part_has_bits(bytes, all, starts[count - 1], starts[count])
  }
}

proof fn lacks_only_leftovers(bytes: [u8], all: [Bool], starts: [Size], count: Int) {
  require has_parts(bytes, all, starts), count == starts.size - 1
  claim is_merged(bytes, all, starts, 0)

  has_no_wrong_bit(bytes, all, starts, count)

  prove every i in 0..count { has_own_bits(bytes, all, starts[i], starts[i + 1]) } by {
    part_has_bits(bytes, all, starts[i], starts[i + 1])
  }
}

proof fn merges(bytes: [u8], before: [u8], all: [Bool], starts: [Size], i: Int, leftover: u8) {
  require are_starts(starts, all), 0 <= i < starts.size - 1, is_merged(before, all, starts, i)
  require is_leftover(leftover, all, starts[i], starts[i + 1]), bytes.size == before.size
  require every k, byte in bytes {
    byte
      == if k == starts[i + 1] / 8 and starts[i + 1] % 8 != 0 {
        before[k] | leftover
      } else {
        before[k]
      }
  }

  claim is_merged(bytes, all, starts, i + 1)

  end = starts[i + 1]
  prove every at in 0..8 * bytes.size {
    bit_of(bytes, at)
      == (bit_of(before, at) or (at >= end / 8 * 8 and is_own_bit(all, starts[i], end, at)))
  } by {
    if at / 8 == end / 8 and end % 8 != 0 { or_sets_bits(bytes, before, leftover, at) }
  }
}

proof fn or_sets_bits(bytes: [u8], before: [u8], more: u8, at: Int) {
  require 0 <= at < 8 * bytes.size,
    before.size == bytes.size,
    bytes[at / 8] == before[at / 8] | more
  claim bit_of(bytes, at) == (bit_of(before, at) or bit_of([more], at % 8))
}
