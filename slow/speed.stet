// Checks how long some loads take against others. It needs four cores that are otherwise idle, so
// it isn't among the scripts in test/, which run side by side.
//
//     stet build slow/speed.stet -o tmp/speed && tmp/speed

import anywhere { Code, Threads, Word }
import ../bench/samples { log_lines, noise, sparse, with_every_byte }
import ../bench/stopwatch { best_time }

fn check_time(name: Str, taken: Duration, most: Duration) {
  Console.print("{name}: {taken.ms()} ms, of {most.ms()} at most")
  if taken > most { panic("that took too long") }
}

// Returns how long one thread takes, after checking the bytes on several.
fn time_to_decode(code: Code, data: [u8]) -> Duration {
  encoded = anywhere.encode(code, data)
  for threads in [1, 4, 64] {
    if anywhere.decode(code, encoded.stream(), threads) != data { panic("the data differs") }
  }

  best_time(() => { _ = anywhere.decode(code, encoded.stream(), 1) })
}

fn code_from(sample: [u8]) -> Code { anywhere.build(with_every_byte(sample)).code }

// A few bytes get words of 1, 2, 3 bits and so on, and all the others get words of this length.
fn code_of_length(length: anywhere.Length) -> Code {
  short_count = length - 8
  Code.of(List.filled_by(256, i => if i < short_count {
    Word.of(i, 1, i + 1)
  } else {
    Word.of(i, i, length)
  }))
}

fn check_long_words() {
  data = noise(128)
  most = time_to_decode(code_from(log_lines(1)), data) * 4
  check_time("a code from 16 MB of log lines", time_to_decode(code_from(log_lines(16)), data), most)

  for length in [13, 15, 18, 19, 20, 24, 32, 56] {
    check_time("words of {length} bits", time_to_decode(code_of_length(length), data), most)
  }
}

// `load` gets each limit on threads in turn.
fn check_limits<E>(name: Str, load: fn(Threads) fails E) fails E {
  most = best_time(() => load(1)) * 2
  for threads in [4, 1000, 1_000_000, Int.max_value()] {
    check_time("{name}, limit {threads}", best_time(() => load(threads)), most)
  }
}

fn check_unpacking_into_memory(name: Str, data: [u8]) {
  packed = anywhere.pack(anywhere.build(data).code, data)
  var memory = List.filled(data.size, u8(1))
  check_limits("{name}, unpack_into", threads => {
    _ = anywhere.unpack_into(packed, edit memory, threads)
  })

  for threads in [1, 4, 1000, 1_000_000, Int.max_value()] {
    memory.fill(1)
    if anywhere.unpack_into(packed, edit memory, threads) != data.size or memory != data {
      panic("the data differs")
    }
  }
}

fn check_other_calls(name: Str, data: [u8]) {
  code = anywhere.build(data).code
  (encoded, packed) = (anywhere.encode(code, data), anywhere.pack(code, data))
  var memory = List.filled(data.size, u8(1))
  check_limits("{name}, decode", threads => {
    _ = anywhere.decode(code, encoded.stream(), threads)
  })

  check_limits("{name}, unpack", threads => { _ = anywhere.unpack(packed, threads) })
  check_limits("{name}, decode_into", threads => {
    _ = anywhere.decode_into(code, encoded.stream(), edit memory, threads)
  })

  for part_size in [1 << 20, 16 << 20, packed.size] {
    check_limits("{name}, decoding {part_size} bytes at a time", threads => {
      var decoding = anywhere.Decoding.new(code, encoded.bit_count, threads)
      for part in encoded.bytes.chunks(part_size) { _ = decoding.add(part) }
      _ = decoding.finish()
    })

    check_limits("{name}, unpacking {part_size} bytes at a time", threads => {
      var unpacking = anywhere.Unpacking.new(threads)
      for part in packed.chunks(part_size) { _ = unpacking.add(part) }
      _ = unpacking.finish()
    })
  }
}

fn main() {
  check_long_words()
  check_unpacking_into_memory("2 GB of logs", log_lines(2048))
  check_other_calls("logs", log_lines(1024))
  check_other_calls("zeros", sparse(1024))
}
