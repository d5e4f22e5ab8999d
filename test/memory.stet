// Packs 5 GB of log lines to a file and unpacks them, in parts, and checks the memory that it took.

import anywhere { Packing, Unpacking }
import io
import ./peak { peak_memory }
import ../bench/samples { log_lines, megabyte, with_every_byte }

const part_megabytes = 16
const part_count = 5 * 1024 / part_megabytes
const most_memory = 256_000_000

fn part_of_data(number: Size) -> List<u8> { log_lines(part_megabytes, number * part_megabytes) }

fn pack_to(file: io.File) {
  code = anywhere.build(with_every_byte(part_of_data(0))).code
  var packing = Packing.new(code)
  file.resize(packing.header_size)
  for number in 0..part_count { file.add(packing.add(part_of_data(number))) }
  end = packing.finish()
  file.add(end.rest)
  file.write_at(0, end.header)
}

// Returns the count of symbols, and passes on those of each part.
fn unpack_from(file: io.File, use: fn([u8])) -> Size {
  var unpacking = Unpacking.new(threads: 4), part = List.filled(part_megabytes * megabyte, u8(0))
  for at in 0..file.size() by part.size {
    size = file.read_at(at, edit part)
    use(unpacking.add(part[..size]))
  }

  unpacking.finish()
}

// Makes the data again, a part at a time, to compare it with what's unpacked.
type Original { part: List<u8> = [], at: Size = 0, next_number: Size = 0 }

fn Original.expect_next(edit self, symbols: [u8]) {
  var rest = symbols
  while not rest.is_empty() {
    if @at == @part.size {
      self = Original { part: part_of_data(@next_number), next_number: @next_number + 1 }
    }

    expected = @part[@at..].first_items(rest.size)
    rest = rest.strip_prefix(expected) else panic("part {@next_number - 1} differs")
    @at += expected.size
  }
}

fn check_data_is_the_same(file: io.File) {
  var original = Original {}
  count = unpack_from(file, symbols => original.expect_next(symbols))
  if count != 5 << 30 or original.next_number != part_count or original.at != original.part.size {
    panic("some of the data is missing")
  }
}

fn check_a_flipped_bit_is_refused(file: io.File) {
  byte = file.read_exact(11, 1)?.first() else panic("the file has a checksum")
  file.write_at(11, [byte ^ 1])
  _ = unpack_from(file, _ => {}) catch anywhere.Damaged.wrong_checksum { return }
  panic("the checksum wasn't checked")
}

fn check_memory(step: Str) {
  peak = peak_memory()
  Console.print("{step}: {peak / 1_000_000} MB at most")
  if peak >= most_memory { panic("{step} took too much memory") }
}

fn main() {
  io.with_temp_folder(folder => {
    file = io.open_to_write("{folder}/packed", durable: false)

    // Now even a panic can't leave gigabytes behind.
    io.remove("{folder}/packed", durable: false)
    pack_to(file)
    check_memory("packing")
    check_data_is_the_same(file)
    check_a_flipped_bit_is_refused(file)
    check_memory("unpacking")
  })
}
