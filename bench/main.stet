// Times a program that saves and loads huge streams. Each kind of data has its code built and is
// packed once, and is then loaded ten times on every core and once on one thread. Half of the loads
// unpack into new memory, and half decode the bare stream into memory that's already there.

import anywhere
import cores
import io
import ./samples { Megabytes }
import ./stopwatch { Stopwatch }

const usage = "usage: bench MEGABYTES KIND..."

// A kind is one of these names, or a file, such as one of machine code.
fn data_of(kind: Setting, megabytes: Megabytes) -> List<u8> {
  match "{kind}" {
    "logs" => samples.log_lines(megabytes)
    "sensor" => samples.sensor_differences(megabytes)
    "sparse" => samples.sparse(megabytes)
    "base64" => samples.base64(megabytes, line_break: "\n")
    "base64-unbroken" => samples.base64(megabytes, line_break: "")
    "noise" => samples.noise(megabytes)
    else => repeated_file("{kind}", megabytes)
  }
}

type EmptyFile { path: Path }

EmptyFile is Shown {
  fn text(self) -> LogLine { "{@path}: the file is empty" }
}

fn repeated_file(path: Path, megabytes: Megabytes) -> List<u8> {
  contents = io.read(path)
  if contents.is_empty() { fail EmptyFile { path } }
  samples.repeated(contents, megabytes)
}

fn run_load(data: [u8]) -> Stopwatch {
  var watch = Stopwatch.new()
  code = watch.time("build", () => anywhere.build(data)).code
  packed = watch.time("pack", () => anywhere.pack(code, data))
  for threads in [cores.count()].repeat(5) + [1] {
    step = if threads == 1 { "unpack on 1" } else { "5 unpacks" }
    if watch.time(step, () => anywhere.unpack(packed, threads)) != data { panic("it unpacks") }
  }

  encoded = watch.time("encode", () => anywhere.encode(code, data))
  var output = List.filled(data.size, u8(1))
  for threads in [cores.count()].repeat(5) + [1] {
    step = if threads == 1 { "decode on 1" } else { "5 decodes" }
    _ = watch.time(step, () => anywhere.decode_into(code, encoded.stream(), edit output, threads))
    if output != data { panic("it decodes") }
    output.fill(1)
  }

  watch
}

fn main() -> u8 {
  args = Env.args()
  megabytes = Megabytes.of(args.first()?.to_int() else -1) else return io.report(2, usage)
  var total = 0.0
  for kind in args[1..] {
    var line = "{kind}:".pad_end(17)
    for step, times in run_load(data_of(kind, megabytes)).steps {
      seconds = times.total.float_seconds()
      line.add("{step} {seconds.to_fixed(3)}, ")

      // The one load on one thread is timed in both ways, so each counts for half.
      total += if step.ends_with("on 1") { seconds / 2.0 } else { seconds }
    }

    Console.print(line.trim_suffix(", "))
  }

  Console.print("{total.to_fixed(2)} s in all")
  0
}
