// Builds a code for a file, or for some made-up text, and decodes it on more and more threads.

import anywhere
import cores
import io
import random

const sample_size = 64 << 20
const vocabulary = "the of a stream bit thread reads from any point and falls into step quickly"

fn made_up_text() -> List<u8> {
  words = vocabulary.words().list()
  var rng = random.new(1), text = List<u8>()
  while text.size < sample_size {
    text.extend(words[rng.below(words.size)])
    text.extend(if rng.below(12) == 0 { ".\n" } else { " " })
  }

  text
}

fn show_decoding(
  code: anywhere.Code,
  stream: anywhere.Stream,
  data: [u8],
  threads: anywhere.Threads,
) {
  var output = List.filled(data.size, u8(1))
  start = Clock.monotonic()
  report = anywhere.decode_into(code, stream, edit output, threads)
  seconds = (Clock.monotonic() - start).float_seconds()
  if output != data { panic("decoding undoes encoding") }

  speed = (F64(data.size) / 1e6 / max(seconds, 1e-6)).to_fixed(0)
  guesses = "{report.joined} guesses joined, {report.read_again} read again"
  Console.print(
    "{threads.with_noun("thread", "threads").pad_end(11)} {speed.pad_start(6)} MB/s, {guesses}"
  )
}

fn main() -> u8 {
  data = match Env.args() {
    [] => made_up_text()
    [file] => io.read("{file}")
    else => return io.report(2, "usage: demo [FILE]")
  }

  choice = anywhere.build(data)
  encoded = anywhere.encode(choice.code, data)
  Console.print("{data.size.with_commas()} bytes are coded in {encoded.bytes.size.with_commas()}.")
  Console.print("A guess falls into step after this many bits, on average:")
  Console.print("  {choice.tried[0].mean_bits().to_fixed(1)} with the canonical Huffman code")
  Console.print(
    "  {choice.recovery.mean_bits().to_fixed(1)} with the best of {choice.tried.size} tried"
  )

  var threads = 1
  while threads < cores.count() {
    show_decoding(choice.code, encoded.stream(), data, threads)
    threads *= 2
  }

  show_decoding(choice.code, encoded.stream(), data, cores.count())
  0
}
