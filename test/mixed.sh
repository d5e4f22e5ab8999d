#!/bin/sh
# Tries README.md's file example on files that have unlike data in different places.
set -eu

. test/new_project.sh

cp "$package/bench/samples.stet" .
sed -e '/^fn main/,$d' -e 's|^import local.*|&\nimport ./samples|' example3.stet > mixed.stet
cat >> mixed.stet <<'END'
// Checks that the data comes back, and returns its packed size.
fn packed_size(data: [u8]) -> Size {
  io.save("data", data, durable: false)
  pack_file("data", "packed")
  unpack_file("packed", "data")
  if io.read("data") != data { panic("the data differs") }
  io.open("packed").size()
}

fn check_text_and_binary() {
  (text, binary) = (samples.log_lines(16), samples.noise(512))
  for size in [packed_size(text + binary), packed_size(binary + text)] {
    if size > 565_000_000 { panic("553,648,128 bytes were packed to {size}") }
  }
}

fn main() {
  check_text_and_binary()
}
END
stet build mixed.stet -o mixed
./mixed
