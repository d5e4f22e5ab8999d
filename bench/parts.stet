// Times working in parts against the calls on whole data, on log lines. Each time is the best of
// several runs, which are taken in turn so that a busy machine slows them alike.

import anywhere { Code, Decoding, Encoding, Packing, Threads, Unpacking }
import io
import ./samples { Megabytes }

const runs = 10
const large_part = 16 << 20
const small_part = 64 << 10

type Stopwatch { best: Map<Text, Duration> = Map() }

// `work` returns how many bytes it made.
fn Stopwatch.time<E>(edit self, step: Str, expected: Size, work: fn() -> Int fails E) fails E {
  start = Clock.monotonic()
  if work() != expected { panic("{step} gives all of its bytes") }
  taken = Clock.monotonic() - start
  @best[step] = min(taken, @best.get(step) else taken)
}

fn encode_in_parts(code: Code, data: [u8]) -> Int {
  var encoding = Encoding.new(code), size = 0
  for part in data.chunks(large_part) { size += encoding.add(part).size }
  size + encoding.finish().rest.size
}

fn pack_in_parts(code: Code, data: [u8]) -> Int {
  var packing = Packing.new(code), size = 0
  for part in data.chunks(large_part) { size += packing.add(part).size }
  packing.header_size + size + packing.finish().rest.size
}

fn decode_in_parts(code: Code, encoded: anywhere.Encoded) -> Int {
  var decoding = Decoding.new(code, encoded.bit_count, threads: 4)
  for part in encoded.bytes.chunks(large_part) { _ = decoding.add(part) }
  decoding.finish()
}

fn unpack_in_parts(packed: [u8], part_size: Size, threads: Threads) -> Int {
  var unpacking = Unpacking.new(threads)
  for part in packed.chunks(part_size) { _ = unpacking.add(part) }
  unpacking.finish()
}

fn main() -> u8 {
  megabytes = Megabytes.of(Env.args().first()?.to_int() else -1)
    else return io.report(2, "usage: parts MEGABYTES")

  data = samples.log_lines(megabytes)
  code =
    anywhere.build(concat([data.first_items(large_part), List.filled_by(256, i => u8(i))])).code
  (encoded, packed) = (anywhere.encode(code, data), anywhere.pack(code, data))
  var watch = Stopwatch {}, memory = List.filled(data.size, u8(1))
  for _ in 0..runs {
    watch.time("encode", encoded.bytes.size, () => anywhere.encode(code, data).bytes.size)
    watch.time("encode in 16 MB", encoded.bytes.size, () => encode_in_parts(code, data))
    watch.time("pack", packed.size, () => anywhere.pack(code, data).size)
    watch.time("pack in 16 MB", packed.size, () => pack_in_parts(code, data))
    watch.time("decode", data.size, () => anywhere.decode(code, encoded.stream(), 4).size)
    watch.time("decode in 16 MB", data.size, () => decode_in_parts(code, encoded))
    for threads in [4, 1] {
      step = "unpack on {threads}"
      watch.time(step, data.size, () => anywhere.unpack(packed, threads).size)
      watch.time(
        "unpack_into on {threads}",
        data.size,
        () => anywhere.unpack_into(packed, edit memory, threads),
      )
      watch.time("{step} in 16 MB", data.size, () => unpack_in_parts(packed, large_part, threads))
      watch.time("{step} in 64 KB", data.size, () => unpack_in_parts(packed, small_part, threads))
    }
  }

  for step, taken in watch.best {
    Console.print("{step.pad_end(21)} {taken.float_seconds().to_fixed(3)}")
  }

  0
}
