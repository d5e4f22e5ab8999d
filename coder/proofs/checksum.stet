part of checksum

// Whether these make up the checksum of the first `count` blocks.
spec fn are_sums(earlier: u64, last: u64, bytes: [u8], count: Int) -> Bool {
  if count <= 0 { return earlier == 0 and last == 0 }
  earlier == stir(sum_of_blocks(bytes, count - 1))
    and last == crc64_of(0, block_of(bytes, count - 1))
}

proof fn whole_blocks_stay(bytes: [u8], more: [u8], count: Int) {
  require count * block_size <= bytes.size
  claim sum_of_blocks(bytes + more, count) == sum_of_blocks(bytes, count)
  decreases count

  if count > 0 { whole_blocks_stay(bytes, more, count - 1) }
}

proof fn fills_last_block(earlier: u64, last: u64, bytes: [u8], part: [u8], filling: [u8]) {
  spec count = bytes.size.ceil_div(block_size)

  require are_sums(earlier, last, bytes, count)
  require filling == part[..min(part.size, count * block_size - bytes.size)]

  claim are_sums(earlier, crc64_of(last, filling), bytes + part, count)

  if count > 0 { whole_blocks_stay(bytes, part, count - 1) }
}

proof fn first_change(bytes: [u8], amended: [u8]) {
  claim sum_of_blocks(amended, 1)
    == sum_of_blocks(bytes, 1)
      ^ (crc64_of(0, block_of(bytes, 0)) ^ crc64_of(0, block_of(amended, 0)))
}

proof fn change_is_stirred(sum: u64, change: u64, block_crc: u64) {
  claim stir(sum ^ change) ^ block_crc == (stir(sum) ^ block_crc) ^ stir(change) by bits
}
