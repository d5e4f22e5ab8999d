fn counting(size: Size) -> List<u8> { List.filled_by(size, i => u8(i % 251)) }

test "the checksum of one block is its CRC-64" {
  expect checksum("123456789", 1) == 0x995d_c9bb_df19_39fa
  expect checksum("", 1) == 0
}

test "the checksum is what saved data has, on any number of threads" {
  // Another program worked these out, from the description at the top of checksum.stet.
  threads = each(1, 2, 3, 4, 64, Int.max_value())
  expect checksum(counting(65_536), threads) == 0x027d_13bb_9186_8639
  expect checksum(counting(65_537), threads) == 0x6d63_1132_d4c4_9f6c
  expect checksum(counting(300_000), threads) == 0x8cf8_c8d2_80e5_3c88
}

test "blocks can't change places unnoticed, nor damage to two of them cancel out" {
  bytes = counting(5 * block_size)
  sum = checksum(bytes, 2)
  for second in 1..5 {
    for first in 0..second {
      var swapped = copy bytes, flipped = copy bytes
      swapped.chunk(first, block_size).copy_from(bytes.chunk(second, block_size))
      swapped.chunk(second, block_size).copy_from(bytes.chunk(first, block_size))
      for block in [first, second] { flipped[block * block_size] ^= 1 }
      expect checksum(swapped, 2) != sum and checksum(flipped, 2) != sum
    }
  }
}

test "a running checksum is that of all its parts, wherever they end in a block" {
  sizes = [0, 1, block_size - 1, block_size, block_size + 1, 2 * block_size]
  bytes = counting(5 * block_size)
  for first in sizes {
    for second in sizes {
      var running = RunningChecksum.new(), end = 0
      for size in [first, second, 7] {
        running.add(bytes[end..end + size], 2)
        end += size
        expect running.value() == checksum(bytes[..end], 1)
      }
    }
  }
}
