// Decodes large streams on real threads, which the other tests don't get.

import anywhere { Code, Decoding, Encoding, Stream, Word }
import ../bench/samples { drawn, megabyte, with_every_byte }

const thread_counts = [1, 2, 3, 4, 7, 64, 5000]

// Checks each number of threads, and returns the report for four.
fn check(name: Str, code: Code, data: [u8]) -> anywhere.Report {
  encoded = anywhere.encode(code, data)
  var output = List.filled(data.size, u8(0))
  for threads in thread_counts {
    if anywhere.decode(code, encoded.stream(), threads) != data {
      panic("{name} differs on {threads} threads")
    }

    // Each of these parts takes one thread several rounds.
    var decoding = Decoding.new(code, encoded.bit_count, threads), symbols = List<u8>()
    for part in encoded.bytes.chunks(7_000_003) { symbols.extend(decoding.add(part)) }
    if decoding.finish() != data.size or symbols != data {
      panic("{name} differs in parts on {threads} threads")
    }
  }

  start = Clock.monotonic()
  report = anywhere.decode_into(code, encoded.stream(), edit output, 4)
  Console.print("{name}: {Clock.monotonic() - start}, {report}")
  if output != data { panic("{name} differs in a given output") }
  report
}

fn check_skewed_data_with_long_words() {
  data = drawn(32, n => u8(4 * n.leading_zeros() + Int(n & 3)))
  if check("skewed", anywhere.build(data).code, data).read_again > 0 {
    panic("guesses at skewed data should be kept")
  }
}

// Nearly all of these bytes have words that are too long for the table.
fn check_data_that_is_unlike_the_sample() {
  sample = with_every_byte(drawn(16, n => u8(n.leading_zeros())))
  _ = check("unlike the sample", anywhere.build(sample).code, drawn(16, n => u8.wrap(n)))
}

// Each of these is read in a style of its own.
fn check_data_of_each_density() {
  sparse = drawn(32, n => if n % 20 == 0 { u8.wrap(n >> 8) } else { 7 })
  _ = check("sparse", anywhere.build(sparse).code, sparse)
  small = drawn(16, n => u8.wrap(n.count_ones() - 32))
  _ = check("small numbers", anywhere.build(small).code, small)
  dense = drawn(16, n => u8.wrap(n) & u8.wrap(n >> 8))
  _ = check("dense", anywhere.build(dense).code, dense)
  uniform = drawn(16, n => u8(n & 63) + '0')
  _ = check("uniform", anywhere.build(uniform).code, uniform)
}

fn check_a_code_that_never_falls_into_step() {
  // The one word of four bits keeps guesses from being lined up with the others, whatever size the
  // pieces are.
  threes = List.filled_by(7, i => Word { symbol: u8(i), bits: u64(i), length: 3 })
  code = Code.of(threes + [Word { symbol: 7, bits: 0b1110, length: 4 }])
  var data = drawn(31, n => u8(n & 1))
  data[0] = 7
  report = check("never in step", code, data)
  if report.read_again < report.joined { panic("most of these guesses should be thrown away") }
}

// After the d, a guess that starts on an even bit never falls into step.
fn run_that_is_out_of_step() -> (Code, List<u8>) {
  table = [('a', 0b00, 2), ('b', 0b01, 2), ('c', 0b10, 2), ('d', 0b110, 3), ('e', 0b111, 3)]
  code = Code.of(table.map(((symbol, bits, length)) => Word.of(Int(symbol), bits, length)))
  (code, concat(["d", "a".repeat(20_000_000)]))
}

fn check_the_run_unpacks_into_memory() {
  (code, data) = run_that_is_out_of_step()
  packed = anywhere.pack(code, data)
  expected = concat([data, "."])
  for threads in [1, 4, 64] {
    var memory = List.filled(20_000_002, u8('.'))
    if anywhere.unpack_into(packed, edit memory, threads) != 20_000_001 or memory != expected {
      panic("the run differs in a given memory on {threads} threads")
    }

    _ = anywhere.unpack_into(
      packed,
      edit memory[..20_000_000],
      threads,
    ) catch anywhere.NoRoom(short) {
      if short.needed == 20_000_001 { continue }
      panic("{threads} threads say that the run needs {short.needed} bytes")
    }

    panic("{threads} threads fit the run into too little memory")
  }
}

fn check_parts_of_a_run_that_is_out_of_step() {
  (code, data) = run_that_is_out_of_step()
  var encoding = Encoding.new(code), bytes = List<u8>()
  for part in data.chunks(1_000_003) { bytes.extend(encoding.add(part)) }
  end = encoding.finish()
  bytes.extend(end.rest)
  if bytes != anywhere.encode(code, data).bytes or end.bit_count != 40_000_003 {
    panic("the run is encoded wrongly in parts")
  }

  for size in [65_537, 2 * megabyte] {
    for threads in [1, 4, 64] {
      var decoding = Decoding.new(code, end.bit_count, threads), symbols = List<u8>()
      for part in bytes.chunks(size) { symbols.extend(decoding.add(part)) }
      if decoding.finish() != data.size or symbols != data {
        panic("the run differs in parts of {size} bytes on {threads} threads")
      }
    }
  }
}

fn check_damage_is_found_at_the_same_bit() {
  code =
    Code.of([Word { symbol: 0, bits: 0b0, length: 1 }, Word { symbol: 1, bits: 0b10, length: 2 }])
  var bytes = List.filled(8 * megabyte, u8(0b0100_1010))
  bytes[5 * megabyte] = 0b0001_1000
  bytes[5 * megabyte + 200_000] = 0xFF
  for threads in thread_counts {
    _ = anywhere.decode(code, Stream { bytes, bit_count: 8 * bytes.size }, threads) catch e {
      if e.at == 8 * 5 * megabyte + 3 { continue }
      panic("{threads} threads found the damage at bit {e.at}")
    }

    panic("{threads} threads missed the damage")
  }
}

fn check_checksum_fails(name: Str, damaged: [u8]) {
  for threads in [1, 4, 64] {
    _ = anywhere.unpack(damaged, threads) catch :wrong_checksum { continue }
    panic("{threads} threads missed {name}")
  }

  for threads in [1, 4, 64] { check_memory_is_kept(name, damaged, megabyte, threads) }
}

fn check_memory_is_kept(name: Str, damaged: [u8], size: Size, threads: anywhere.Threads) {
  var memory = List.filled(size, u8('.'))
  _ = anywhere.unpack_into(damaged, edit memory, threads) catch anywhere.Damaged.wrong_checksum {
    if memory.all(byte => byte == '.') { return }
    panic("{threads} threads wrote to the memory despite {name}")
  }

  panic("{threads} threads missed {name} in a given memory")
}

// Any bits are words of this code, so only the checksum can show the damage.
fn check_damaged_blocks_are_refused() {
  code = Code.of(List.filled_by(256, i => Word { symbol: u8(i), bits: u64(i), length: 8 }))
  packed = anywhere.pack(code, drawn(1, n => u8.wrap(n)))
  var zeroed = copy packed, swapped = copy packed
  zeroed[8192..12_288].fill(0)
  check_checksum_fails("a zeroed block", zeroed)
  for i in 0..4096 { swapped.swap(8192 + i, 16_384 + i) }
  check_checksum_fails("two swapped blocks", swapped)
}

// Nearly all of its words have eight bits, so this is also a code that's slow to fall into step.
fn check_more_bits_than_a_u32_can_count() {
  data = drawn(520, n => max(u8.wrap(n), 2))
  var packed = anywhere.pack(anywhere.build(data, tries: 16).code, data)
  if 8 * packed.size <= 1 << 32 { panic("the stream should be larger") }
  if anywhere.unpack(packed, 4) != data { panic("the largest stream differs") }
  packed[11] ^= 1
  check_memory_is_kept("the largest stream's checksum", packed, data.size, 4)
  _ = anywhere.unpack(packed, 4) catch :wrong_checksum { return }
  panic("the largest stream's checksum wasn't checked")
}

fn main() {
  check_skewed_data_with_long_words()
  check_data_that_is_unlike_the_sample()
  check_data_of_each_density()
  check_a_code_that_never_falls_into_step()
  check_the_run_unpacks_into_memory()
  check_parts_of_a_run_that_is_out_of_step()
  check_damage_is_found_at_the_same_bit()
  check_damaged_blocks_are_refused()
  check_more_bits_than_a_u32_can_count()
}
