// Tries README.md's file example on files that have unlike data in different places.

import anywhere
import io
import random
import ../bench/samples
import ../examples/files { pack_file, unpack_file }

// Checks that the data comes back, and returns its packed size.
fn packed_size(data: [u8]) -> Size {
  io.with_temp_folder(folder => {
    plain: Path = "{folder}/plain"
    packed: Path = "{folder}/packed"
    io.save(plain, data, durable: false)
    pack_file(plain, packed)
    unpack_file(packed, plain)
    if io.read(plain) != data { panic("the data differs") }
    io.open(packed).size()
  })
}

fn check_text_and_binary() {
  (text, binary) = (samples.log_lines(16), samples.noise(512))
  for size in [packed_size(text + binary), packed_size(binary + text)] {
    if size > 565_000_000 { panic("553,648,128 bytes were packed to {size}") }
  }
}

// Stretches of any size, from a few kilobytes to half of the file, each begin with one kind of data
// and go on in another.
fn check_any_layout() {
  kinds = [samples.log_lines(64), samples.noise(64), samples.sparse(64)]
  for stretch_bits in 13..=25 {
    var rng = random.new(stretch_bits), data = List<u8>()
    (head, rest) = (kinds[stretch_bits % 3], kinds[(stretch_bits + rng.between(1, 2)) % 3])
    (stretch, head_size) = (1 << stretch_bits, (1 << stretch_bits) * rng.between(1, 3) / 4)
    for at in 0..64 << 20 by stretch {
      data.extend(head[at..at + head_size])
      data.extend(rest[at + head_size..at + stretch])
    }

    // No code does better than one that's built from all of the data.
    best = anywhere.pack(anywhere.build(data, tries: 1).code, data).size
    if 100 * packed_size(data) > 102 * best { panic("stretches of {stretch} bytes pack badly") }
  }
}

fn main() {
  check_any_layout()
  check_text_and_binary()
}
