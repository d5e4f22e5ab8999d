// The checksum of packed data, which threads can share the work of.
//
// The bytes are cut into blocks of 64 KB, of which the last may be shorter, and each gets xz's
// CRC-64. The checksum starts at 0, and for each block in turn it's stirred and then xored with
// that block's CRC. All of this is part of the saved format.
//
// One CRC of the whole would take a single thread too long. Joining the blocks' CRCs by the
// library's `combine` would be as quick as this, but nothing is proved of it.

part proofs/checksum

import crc { crc64, crc64_of, crc64_shows_change }
import ./plan { Threads }

const block_size = 1 << 16

// This is Marsaglia's xorshift, which takes any number but 0 through all the others before it
// repeats. So blocks can't change places unnoticed, nor the same damage to two of them cancel out.
fn stir(sum: u64) -> u64 {
  var stirred = sum
  stirred ^= stirred <<% 13
  stirred ^= stirred >> 7
  stirred ^ (stirred <<% 17)
}

pub fn checksum(bytes: [u8], threads: Threads) -> u64 {
  claim result == plain_checksum(bytes)
  claim never panics

  var sum = u64(0)
  for i, block_crc in crcs_of(bytes, threads) {
    invariant sum == sum_of_blocks(bytes, i)

    sum = stir(sum) ^ block_crc
  }

  sum
}

fn crcs_of(bytes: [u8], threads: Threads) -> List<u64> {
  claim result.size == bytes.size.ceil_div(block_size)
  claim every i, block_crc in result { block_crc == crc64_of(0, block_of(bytes, i)) }
  claim never panics

  // The loop has at most one item for each thread, which is what keeps to the caller's limit.
  var crcs = List.filled(bytes.size.ceil_div(block_size), u64(0))
  crcs.parallel_chunks(max(1, crcs.size.ceil_div(threads)), (first, edit share) => {
    invariant every i in 0..min(first, crcs.size) { crcs[i] == crc64_of(0, block_of(bytes, i)) }

    for i in 0..share.size {
      share[i] = crc64(0, bytes.chunk_up_to(first + i, block_size))
    }
  })

  crcs
}

// The checksum of bytes that come in parts.
pub type RunningChecksum {
  // The checksum of all the blocks but the last, stirred.
  earlier: u64 = 0,
  // The last block's CRC, and how many more bytes it can take.
  last: u64 = 0,
  room: Size = 0,
  pub readonly bytes: ProofOnly<List<u8>> = proof_only([]),
}
  claim @room == block_size * @bytes.size.ceil_div(block_size) - @bytes.size
  claim are_sums(@earlier, @last, @bytes, @bytes.size.ceil_div(block_size))

pub fn RunningChecksum.new() -> RunningChecksum {
  claim result.bytes == []

  RunningChecksum {}
}

pub fn RunningChecksum.value(self) -> u64 {
  claim result == plain_checksum(@bytes)

  @earlier ^ @last
}

pub fn RunningChecksum.add(edit self, part: [u8], threads: Threads) {
  claim @bytes == old @bytes + part
  claim never panics

  spec count = @bytes.size.ceil_div(block_size)
  filling = part.first_items(@room)
  proof fills_last_block(@earlier, @last, @bytes, part, filling)
  @bytes = proof_only(@bytes + part)
  @last = crc64(@last, filling)
  for i, block_crc in crcs_of(part[filling.size..], threads) {
    invariant are_sums(@earlier, @last, @bytes, count + i)

    prove block_of(part[filling.size..], i) == block_of(@bytes, count + i)
    (@earlier, @last) = (stir(@earlier ^ @last), block_crc)
  }

  @room = (@room - part.size).floor_mod(block_size)
}

// The checksum of bytes that come in parts, whose first few can still be written over at the end.
pub type DraftChecksum { running: RunningChecksum, first_block: List<u8> = [], size: Size = 0 }
  claim @size == @bytes().size and @first_block == block_of(@bytes(), 0)

pub spec fn DraftChecksum.bytes(self) -> [u8] { @running.bytes }

pub fn DraftChecksum.new() -> DraftChecksum {
  claim result.bytes() == []

  DraftChecksum { running: RunningChecksum.new() }
}

// Like encoding, it uses every core.
pub fn DraftChecksum.add(edit self, part: [u8]) {
  proved require @size + part.size <= 1 << 56
  claim @bytes() == (old self).bytes() + part
  claim never panics

  @running.add(part, threads: Int.max_value())
  @first_block.extend(part.first_items(block_size - @first_block.size))
  @size += part.size
}

// Returns what the checksum would be if the bytes began with `start`.
pub fn DraftChecksum.value_with(self, start: [u8]) -> u64 {
  proved require start.size <= min(@size, block_size)
  claim result == plain_checksum(start + @bytes()[start.size..])
  claim never panics

  spec amended = start + @bytes()[start.size..]
  prove block_of(amended, 0) == start + @first_block[start.size..]

  // Stirring two numbers that are xored is the same as stirring each. So the change to the first
  // block's CRC can be stirred by itself, once for each later block.
  var change = crc64(0, @first_block) ^ crc64(0, concat([start, @first_block[start.size..]]))
  proof first_change(@bytes(), amended)
  for count in 1..@size.ceil_div(block_size) {
    invariant sum_of_blocks(amended, count) == sum_of_blocks(@bytes(), count) ^ change

    prove block_of(amended, count) == block_of(@bytes(), count)
    proof change_is_stirred(
      sum_of_blocks(@bytes(), count),
      change,
      crc64_of(0, block_of(amended, count)),
    )
    change = stir(change)
  }

  @running.value() ^ change
}

// What one thread would get, a block at a time.
pub spec fn plain_checksum(bytes: [u8]) -> u64 {
  opaque
  sum_of_blocks(bytes, bytes.size.ceil_div(block_size))
}

spec fn sum_of_blocks(bytes: [u8], count: Int) -> u64 {
  decreases count

  if count <= 0 { return 0 }
  stir(sum_of_blocks(bytes, count - 1)) ^ crc64_of(0, block_of(bytes, count - 1))
}

spec fn block_of(bytes: [u8], index: Int) -> [u8] {
  start = (index * block_size).clamp(0, bytes.size)
  bytes[start..min(start + block_size, bytes.size)]
}

// Changing one byte always changes the checksum.
pub proof fn checksum_shows_change(bytes: [u8], at: Int, byte: u8) {
  require 0 <= at < bytes.size, byte != bytes[at]
  claim plain_checksum(bytes.with_item_at(at, byte)) != plain_checksum(bytes)

  sum_shows_change(bytes, at, byte, bytes.size.ceil_div(block_size))
}

proof fn sum_shows_change(bytes: [u8], at: Int, byte: u8, count: Int) {
  spec changed = bytes.with_item_at(at, byte)

  require 0 <= at < bytes.size, byte != bytes[at], count >= 0

  claim (sum_of_blocks(changed, count) == sum_of_blocks(bytes, count)) == (count <= at / block_size)

  decreases count

  if count > 0 {
    last = count - 1
    sum_shows_change(bytes, at, byte, last)
    stirring_loses_nothing(sum_of_blocks(changed, last), sum_of_blocks(bytes, last))
    xor_keeps_difference(
      stir(sum_of_blocks(changed, last)),
      stir(sum_of_blocks(bytes, last)),
      crc64_of(0, block_of(changed, last)),
      crc64_of(0, block_of(bytes, last)),
    )
    if last == at / block_size {
      // This block's CRC differs, and the later blocks only stir that difference.
      crc64_shows_change(0, block_of(bytes, last), at % block_size, byte)
    }
  }
}

proof fn stirring_loses_nothing(a: u64, b: u64) {
  claim (stir(a) == stir(b)) == (a == b)

  prove stir(a) ^ stir(b) == stir(a ^ b) by bits

  stirs_to_zero(a ^ b)
  xor_keeps_difference(a, b, 0, 0)
}

proof fn stirs_to_zero(sum: u64) { claim (stir(sum) == 0) == (sum == 0) by bits }

proof fn xor_keeps_difference(a: u64, b: u64, c: u64, d: u64) {
  claim (a ^ b == 0) == (a == b) by bits
  claim if a == b or c == d { (a ^ c == b ^ d) == (a == b and c == d) } by bits
}
