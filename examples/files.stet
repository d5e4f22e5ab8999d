import anywhere { Packing, Unpacking }
import cores
import file_changes
import io
import random

// How many bytes to read at a time, and how many codes to try.
pub data Options { part_size: Size = 16 << 20, tries: anywhere.Tries = 256 }

const slice_size = 16 << 10
const most_slices = 1024

fn read_part(file: io.File, at: Int, most: Size) -> List<u8> {
  var part = List.filled(most, u8(0))
  size = file.read_at(at, edit part)
  part.truncate(size)
  part
}

// This reads until the file ends, since the system's status files give their size as 0.
fn each_part<E>(file: io.File, size: Size, use: fn([u8]) fails E | io.Error) fails E | io.Error {
  file.fail_if_changed(() => {
    var at = 0
    loop {
      part = read_part(file, at, size)
      if part.is_empty() { return }
      use(part)
      at += part.size
    }
  })
}

// Takes a slice from each stretch of the file, at random so as not to keep time with its records.
fn sample_of(file: io.File) -> List<u8> {
  size = file.size()
  stretch = max(slice_size, size.ceil_div(most_slices))
  var sample = List<u8>(), rng = random.new(0)
  for start in 0..size by stretch {
    sample.extend(read_part(file, start + rng.between(0, stretch - slice_size), slice_size))
  }

  // The rest may have any byte, so the sample gets one of each.
  sample + List.filled_by(256, byte => u8(byte))
}

pub fn pack_file(from: Path, to: Path, options: Options = Options {}) {
  input = io.open(from)
  var packing = Packing.new(anywhere.build(sample_of(input), options.tries).code)

  // The file only gets its name if all of this succeeds, so `to` can even be the input.
  file_changes.save_by_writer(to, (edit output) => {
    // This leaves room for the header, which is written last.
    output.add(List.filled(packing.header_size, u8(0)))
    each_part(input, options.part_size, part => output.add(packing.add(part)))
    end = packing.finish()
    output.add(end.rest)
    output.rewrite(0, end.header)
  })
}

pub fn unpack_file(from: Path, to: Path, options: Options = Options {}) {
  input = io.open(from)
  var unpacking = Unpacking.new(threads: cores.count())

  // The file only gets its name if all of this succeeds, so wrong bytes are never saved.
  io.save_with(to, write => {
    each_part(input, options.part_size, part => write(unpacking.add(part)))
    _ = unpacking.finish()
  })
}

fn main() {
  io.save("shells.txt", "she sells sea shells on the sea shore\n".repeat(1_000_000))
  pack_file("shells.txt", "shells.packed")
  unpack_file("shells.packed", "shells.unpacked")
}
