// A run of bits, with the highest bit of each byte first.

import ./bits { same_bytes_show, shift_shows_rest, shows }

// Any bits in `bytes` after the first `bit_count` aren't part of the stream, and may be anything.
pub data Stream { bytes: [u8], bit_count: Size } where bit_count <= 8 * bytes.size

// A stream's stated count of bits is negative, or more than its bytes have.
pub data BadBitCount { stated: i128, available: Int }

pub BadBitCount is Shown {
  fn text(self) -> Text {
    "the stream is said to have {@stated} bits, and its bytes have {@available}"
  }
}

// Makes a stream from a count that may be damaged. Any type of integer can be passed as it is.
pub fn Stream.of(bytes: [u8], bit_count: i128) -> Stream fails BadBitCount {
  claim if 0 <= bit_count <= 8 * bytes.size {
    succeeds and result.bytes == bytes and result.bit_count == bit_count
  } else {
    fails BadBitCount(bad) and bad.stated == bit_count and bad.available == 8 * bytes.size
  }

  claim never panics

  available = 8 * bytes.size
  if not (0 <= bit_count <= available) { fail BadBitCount { stated: bit_count, available } }
  Stream { bytes, bit_count: Size(bit_count) }
}

// Returns a number whose highest 57 bits or more are those from `at` on, with zeros for any that
// are past the last byte.
internal inline fn Stream.window(self, at: Size) -> u64 {
  require at <= @bit_count
  claim shows(result, @bytes, at, 57)

  first = at >> 3
  whole = @bytes.be64(first) else @bytes[first..].load_le64_padded().swap_bytes()
  proof {
    if first + 8 <= @bytes.size {
      bits.load_shows(@bytes, at)
    } else {
      same_bytes_show(whole, @bytes, first)
    }

    shift_shows_rest(whole, @bytes, 8 * first, 64, at & 7)
  }

  whole <<% (at & 7)
}

// Adds to the count of a stream that comes in parts. A bit's place is a Size, which is enough for
// eight petabytes.
pub fn add_bits(count: Size, more: Size) -> Size {
  claim result == count + more

  Size.of(count + more) else panic("a stream has at most 2^56 bits")
}
