// Times working in parts against the calls on whole data, on log lines. Each time is the best of
// several runs, which are taken in turn so that a busy machine slows them alike.

import anywhere { Code, Decoding, Encoding, Packing, Threads, Unpacking }
import io
import ./samples { Megabytes }
import ./stopwatch { Stopwatch }

const runs = 10
const large_part = 16 << 20
const small_part = 64 << 10

fn encode_in_parts(code: Code, data: [u8]) -> Int {
  var encoding = Encoding.new(code), size = 0
  for part in data.chunks(large_part) { size += encoding.add(part).size }
  size + encoding.finish().rest.size
}

fn pack_in_parts(code: Code, data: [u8]) -> Int {
  var packing = Packing.new(code), size = 0
  for part in data.chunks(large_part) { size += packing.add(part).size }
  packing.header_size + size + packing.finish().rest.size
}

fn decode_in_parts(code: Code, encoded: anywhere.Encoded) -> Int {
  var decoding = Decoding.new(code, encoded.bit_count, threads: 4)
  for part in encoded.bytes.chunks(large_part) { _ = decoding.add(part) }
  decoding.finish()
}

fn unpack_in_parts(packed: [u8], part_size: Size, threads: Threads) -> Int {
  var unpacking = Unpacking.new(threads)
  for part in packed.chunks(part_size) { _ = unpacking.add(part) }
  unpacking.finish()
}

fn main() -> u8 {
  megabytes = Megabytes.of(Env.args().first()?.to_int() else -1)
    else return io.report(2, "usage: parts MEGABYTES")

  data = samples.log_lines(megabytes)
  code = anywhere.build(samples.with_every_byte(data.first_items(large_part))).code
  (encoded, packed) = (anywhere.encode(code, data), anywhere.pack(code, data))
  var watch = Stopwatch.new(), memory = List.filled(data.size, u8(1))
  for _ in 0..runs {
    watch.check("encode", encoded.bytes.size, () => anywhere.encode(code, data).bytes.size)
    watch.check("encode in 16 MB", encoded.bytes.size, () => encode_in_parts(code, data))
    watch.check("pack", packed.size, () => anywhere.pack(code, data).size)
    watch.check("pack in 16 MB", packed.size, () => pack_in_parts(code, data))
    watch.check("decode", data.size, () => anywhere.decode(code, encoded.stream(), 4).size)
    watch.check("decode in 16 MB", data.size, () => decode_in_parts(code, encoded))
    for threads in [4, 1] {
      step = "unpack on {threads}"
      watch.check(step, data.size, () => anywhere.unpack(packed, threads).size)
      watch.check(
        "unpack_into on {threads}",
        data.size,
        () => anywhere.unpack_into(packed, edit memory, threads),
      )
      watch.check("{step} in 16 MB", data.size, () => unpack_in_parts(packed, large_part, threads))
      watch.check("{step} in 64 KB", data.size, () => unpack_in_parts(packed, small_part, threads))
    }
  }

  for step, times in watch.steps {
    Console.print("{step.pad_end(21)} {times.best.float_seconds().to_fixed(3)}")
  }

  0
}
