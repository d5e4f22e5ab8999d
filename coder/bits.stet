// What claims mean by the bits of some bytes, and of a window on them. None of this is compiled.

// Whether bit `at` of the bytes is set, counting from the highest bit of the first byte.
pub spec fn bit_of(bytes: [u8], at: Int) -> Bool {
  opaque
  0 <= at < 8 * bytes.size and (bytes[at / 8] >> (7 - at % 8)) & 1 == 1
}

// The same for a window, counting from its highest bit.
pub spec fn top_bit(window: u64, i: Int) -> Bool {
  opaque
  0 <= i < 64 and (window >> (63 - i)) & 1 == 1
}

// Whether the highest `count` bits of a window are those of the bytes from bit `at` on.
pub spec fn shows(window: u64, bytes: [u8], at: Int, count: Int) -> Bool {
  opaque
  every i in 0..count { top_bit(window, i) == bit_of(bytes, at + i) }
}

// Byte `i` of a number, counting from the lowest.
pub spec fn byte_in(number: u64, i: Int) -> u8 {
  opaque

  claim 0 <= i < 8 or result == 0

  if 0 <= i < 8 { u8.wrap(number >> (8 * i)) } else { 0 }
}

pub proof fn shift_moves_bits(window: u64, by: Int, i: Int) {
  require 0 <= by < 64, 0 <= i
  claim top_bit(window <<% by, i) == top_bit(window, i + by)
  claim if i + by < 64 {
    top_bit(window.rotate_left(by), i) == top_bit(window, i + by)
  }
}

pub proof fn shift_shows_rest(window: u64, bytes: [u8], at: Int, count: Int, by: Int) {
  require 0 <= by < 64, count <= 64, shows(window, bytes, at, count)
  claim shows(window <<% by, bytes, at + by, count - by)
  claim shows(window.rotate_left(by), bytes, at + by, count - by)

  prove every i in 0..count - by {
    top_bit(window <<% by, i) == bit_of(bytes, at + by + i)
      and top_bit(window.rotate_left(by), i) == bit_of(bytes, at + by + i)
  } by {
    shift_moves_bits(window, by, i)
  }
}

// A window shows some bytes if each of its own bytes is one of them.
pub proof fn same_bytes_show(window: u64, bytes: [u8], first: Int) {
  require first >= 0, every k in 0..8 { byte_in(window, 7 - k) == (bytes.get(first + k) else 0) }
  claim shows(window, bytes, 8 * first, 64)
}

// One load has at least 57 bits from any position.
pub proof fn load_shows(bytes: [u8], at: Int) {
  require 0 <= at, (at >> 3) + 8 <= bytes.size
  claim shows(bytes.load_be64(at >> 3), bytes, 8 * (at >> 3), 64)
  claim shows(bytes.load_be64(at >> 3) <<% (at & 7), bytes, at, 57)

  whole = bytes.load_be64(at >> 3)
  shift_shows_rest(whole, bytes, 8 * (at >> 3), 64, at & 7)
}

// Two windows show the same bits just when they begin alike.
pub proof fn shows_alike(a: u64, b: u64, bytes: [u8], at: Int, known: Int, count: Int) {
  require 1 <= count <= known <= 64, shows(a, bytes, at, known)
  claim shows(b, bytes, at, count) == (a >> (64 - count) == b >> (64 - count))

  begin_alike(a, b, count)
}

proof fn begin_alike(a: u64, b: u64, count: Int) {
  require 1 <= count <= 64
  claim (a >> (64 - count) == b >> (64 - count))
    == every i in 0..count { top_bit(a, i) == top_bit(b, i) }

  unfold top_bit(a, count - 1)
  if count > 1 {
    begin_alike(a, b, count - 1)
    prove (a >> (64 - count) == b >> (64 - count))
      == (a >> (65 - count) == b >> (65 - count)
        and (a >> (64 - count)) & 1 == (b >> (64 - count)) & 1) by bits
  }
}

pub proof fn or_has_bits(a: u64, b: u64, by: Int, i: Int) {
  require 0 <= by < 64, 0 <= i < 64
  claim top_bit(a | (b >> by), i) == (top_bit(a, i) or top_bit(b, i - by))
}

// A byte's bits are the same wherever it is.
pub proof fn bit_moves(a: [u8], b: [u8], first: Int, i: Int) {
  require first >= 0, 0 <= i < 8 * b.size, a.get(first + i / 8) == b[i / 8]
  claim bit_of(a, 8 * first + i) == bit_of(b, i)
}

pub proof fn top_byte_shows(window: u64, bytes: [u8], index: Int) {
  require bytes.get(index) == u8.wrap(window >> 56)
  claim shows(window, bytes, 8 * index, 8)
}
