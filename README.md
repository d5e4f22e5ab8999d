# anywhere

This is a Huffman coder for bytes. It's for programs that load one huge coded stream, and want to decode it on every core without storing an index.

A *code* gives each byte a *word* of 1 to 56 bits. Each thread starts in the middle of the stream, and guesses that a word begins there. A wrong guess usually falls into step with the true reading within a few words, so it's kept from there on. If it doesn't, one thread reads that piece again, which is slower and just as correct.

## Packing and unpacking
In your project, run `stet add DIR local/anywhere`, where DIR is this folder. Save this as main.stet, and run `stet run main.stet`.

```stet
import cores
import local/anywhere

fn main() {
  data = "she sells sea shells on the sea shore"

  // Of some equally compact codes, this picks the one that falls into step soonest.
  choice = anywhere.build(data)
  Console.print("a guess is in step after {choice.recovery.mean_bits().to_fixed(1)} bits")

  // Packed bytes hold the code, the stream and a checksum, and can be saved.
  packed = anywhere.pack(choice.code, data)
  Console.print(anywhere.unpack(packed, threads: cores.count()).utf8_lossy())

  // Or keep the code yourself, and have a bare stream.
  encoded = anywhere.encode(choice.code, data)
  decoded = anywhere.decode(choice.code, encoded.stream(), threads: cores.count())
  Console.print("{decoded.size} bytes came from {encoded.bit_count} bits")
}
```

It prints:

```text
a guess is in step after 2.6 bits
she sells sea shells on the sea shore
37 bytes came from 112 bits
```

To decode into memory that you already have, call `unpack_into` or `decode_into`. They write at its front and leave the rest alone. If it's too short, they fail with `NoRoom`, which says how many bytes are `needed`. They report damage ahead of that, so even a call with no memory reads the whole stream.

`build` tries 256 codes unless you pass `tries`, and one try gives the canonical Huffman code. `measure_recovery` estimates how quickly any code falls into step. anywhere.stet describes each call.

### Warnings
- **Pass the number of cores as `threads`.** It's an upper limit, and no stream is read on more than 64. Each thread takes up to about 8 MB, even if there's no core for it. A `threads` or `tries` of less than 1 panics.
- **Data that's unlike a code's sample can grow.** Random bytes take about twice their size with a code from log lines. Build the code from all of your data, or from a sample of all through it.
- **The checksum only stops accidents.** Packed data with one changed byte is always refused, and other accidental damage slips through far less than once in four billion times. Someone can still change the data on purpose.
- **Bare streams have no checksum, and nor does the old format,** which begins with "ANY1". There a flipped bit can give wrong bytes and no failure, and a call that fails may have written some bytes first. To protect old data, unpack it and pack it again. Earlier versions of this package refuse the new format as `not_packed`.
- **Your first release takes a few minutes,** since it proves the parts of the package that you use.

## Another coder's stream
Give `Word.of` and `Stream.of` the numbers just as you read them, in any type of integer. If those are impossible, they fail and say why, where `Word { … }` and `Stream { … }` would panic. The stream has the highest bit of each byte first.

```stet
import cores
import local/anywhere { Code, Stream, Word }

// Each row of the table has a symbol, its word's bits and their length.
fn read_file(table: [(Int, Int, Int)], bytes: [u8], bit_count: Int) -> Text {
  words = table.map(((symbol, bits, length)) => Word.of(symbol, bits, length))
  stream = Stream.of(bytes, bit_count)
  anywhere.decode(Code.of(words), stream, threads: cores.count()).utf8_lossy()
}

fn main() {
  table = [(97, 0b0, 1), (98, 0b10, 2), (99, 0b11, 2)]
  Console.print(read_file(table, [0x5a, 0xd6], 16))

  // This file was cut short.
  message = read_file(table, [0x5a], 16) catch e { "{e}" }
  Console.print(message)
}
```

It prints:

```text
abcabcabca
the stream is said to have 16 bits, and its bytes have 8
```

## Working in parts
For data that's larger than memory, or is still arriving, start one of these with `new`. Give `add` each part in order, of any size, and then call `finish`.

| Start with | `add(part)` returns | `finish()` returns |
|-|-|-|
| `Decoding.new(code, bit_count, threads)` or `Unpacking.new(threads)` | The decoded bytes that the part completes | Their count |
| `Encoding.new(code)` | The stream's bytes that the part completes | `rest`, which ends the stream, and `bit_count` |
| `Packing.new(code)` | The same | `rest`, and a `header` of `header_size` bytes to go in front |

**When you unpack in parts, trust nothing until `finish` has succeeded.** The checksum can only be judged at the end, so damaged data may give wrong bytes first. Nothing is held back, so you can salvage the start of a file that's cut short.

Memory depends only on the size of a part and on the threads. A stream in parts can have up to 2⁵⁶ bits, which is eight petabytes, and going beyond that panics. [The file example](#the-file-example) below packs and unpacks a file in this way.

## What's proved
These hold for every code and stream, on any number of threads, and are proved of the code that really runs. The *plain reading* takes one word at a time from the first bit, and stops where no whole word starts. The claims are in anywhere.stet and proved.stet.

- **Decoding gives what the plain reading does,** or fails at the bit where that stops, even for a code that never falls into step.
- **No unconfirmed guess reaches your memory.** Even after a failure, each byte is either the plain reading's or is left alone.
- **Encoding writes just the words.** It only fails if a byte has no word, and it names the first such byte.
- **You get back what you encoded or packed,** in either format.
- **If any one byte of what `pack` returned has changed, every way of unpacking fails.** `unpack_into` writes nothing then, or whenever the checksum doesn't match.
- **`unpack_into` gives the bytes or the failure that `unpack` does.** If the bytes don't fit, it says how many it needs and writes nothing.
- **Working in parts succeeds or fails as the call on the whole does,** with the same bytes on success, however you cut the input. Each part gives just what it adds to the plain reading or to the stream, up to the stated counts. After a failure, every call fails in the same way.
- **No input makes encoding, packing, decoding or unpacking panic,** within the limits above, and no whole stream makes decoding or unpacking run forever. No numbers make `Word.of`, `Code.of` or `Stream.of` panic. `unpack` returns at most eight times the size of its input.
- **The code from `build` has a word for each byte of the data, and is as compact as any** whose words have up to 56 bits. Huffman's only needs longer ones for about a terabyte of very skewed data.
- **Choosing for recovery never lengthens a stream,** and no code that was tried measured better than the chosen one.

The proofs are about the source, so they trust the compiler's vectors and parallel loops. They say nothing about speed, running out of memory or stack, or keeping to the limit on threads. They cover `build` and `measure_recovery` only for the calls that return, and the results of working in parts only up to 256 TB. The plain reading of a damaged stream needn't be your data.

## What's only tested
- The built program, with real threads and vectors, agrees with a coder that goes one bit at a time, and handles a stream of more than 2³² bits.
- Guesses that fall into step are kept, and the counts of pieces in a `Report` are right.
- Recovery is measured truly, the search finds better codes, and choosing one doesn't change the size of a packed header.
- `build` and `measure_recovery` don't panic. Some of their indexes and sums are checked at run time, as is each code that they make.
- Packed data is refused if it's cut short, runs on or is damaged in several places, and each kind of damage to a header gets its own failure. How seldom damage slips through is reckoned in coder/checksum.stet.
- The old format, as the proofs describe it, is what earlier versions wrote.
- Memory stays small in parts and in `unpack_into`, and no limit on threads makes the scratch space large.
- The file example keeps your data, despite links, wrong sizes, files that change and faults of the disk.
- A program that uses the package can be released, and neither long words nor a high limit on threads makes decoding crawl. Those two checks are in slow/, and are run by hand. Other speeds are only timed.

## Speed
These are seconds for 1 GB, from one session on four shared cores of an Intel Xeon with AVX-512.

| Data | `build` | `pack` | `unpack` | `decode_into` | `decode_into` on one thread |
|-|-:|-:|-:|-:|-:|
| Log lines | 0.07 | 0.12 | 0.17 | 0.11 | 0.40 |
| Sensor differences | 0.07 | 0.11 | 0.13 | 0.09 | 0.32 |
| 95% zeros | 0.09 | 0.10 | 0.10 | 0.07 | 0.24 |
| Base64 in lines | 0.17 | 0.15 | 0.19 | 0.12 | 0.40 |

Some things are slower:
- Without AVX-512, decoding takes about twice as long. On a busy machine, it can take three times as long on four threads.
- If a stream never falls into step, one thread reads most of it again, so more threads may not help. Its time can vary tenfold or more with the limit on threads, by the luck of where its pieces start.
- A word of more than 12 bits takes five to twelve times as long as one in log lines. It can take nearly a hundred times as long where such words are rare, or in a piece that's read again.
- Parts of 16 MB are as quick as the whole. Parts of 64 KB are too small for more threads to help, and parts of a few kilobytes take about ten times as long as one thread does on the whole.
- `build` can take most of a second on data in long runs, however little there is.

To time it yourself, or to watch the demo decode a file on more and more threads, run these in this folder. bench/parts.stet times working in parts.

    stet build bench/main.stet -o tmp/bench && tmp/bench 1024 logs sensor sparse base64
    stet build demo/main.stet -o tmp/demo && tmp/demo FILE

## The file example
This saves shells.txt, packs it in parts, and unpacks it to shells.unpacked. It prints nothing. To release it, grant it its files with the lines that `stet needs FILE block` prints.

```stet
import cores
import file_changes
import io
import random
import local/anywhere { Packing, Unpacking }

// How many bytes to read at a time, and how many codes to try.
pub data Options { part_size: Size = 16 << 20, tries: anywhere.Tries = 256 }

const slice_size = 16 << 10
const most_slices = 1024

fn read_part(file: io.File, at: Int, most: Size) -> List<u8> {
  var part = List.filled(most, u8(0))
  size = file.read_at(at, edit part)
  part.truncate(size)
  part
}

// This reads until the file ends, since the system's status files give their size as 0.
fn each_part<E>(file: io.File, size: Size, use: fn([u8]) fails E | io.Error) fails E | io.Error {
  file.fail_if_changed(() => {
    var at = 0
    loop {
      part = read_part(file, at, size)
      if part.is_empty() { return }
      use(part)
      at += part.size
    }
  })
}

// Takes a slice from each stretch of the file, at random so as not to keep time with its records.
fn sample_of(file: io.File) -> List<u8> {
  size = file.size()
  stretch = max(slice_size, size.ceil_div(most_slices))
  var sample = List<u8>(), rng = random.new(0)
  for start in 0..size by stretch {
    sample.extend(read_part(file, start + rng.between(0, stretch - slice_size), slice_size))
  }

  // The rest may have any byte, so the sample gets one of each.
  sample + List.filled_by(256, byte => u8(byte))
}

pub fn pack_file(from: Path, to: Path, options: Options = Options {}) {
  input = io.open(from)
  var packing = Packing.new(anywhere.build(sample_of(input), options.tries).code)

  // The file only gets its name if all of this succeeds, so `to` can even be the input.
  file_changes.save_by_writer(to, (edit output) => {
    // This leaves room for the header, which is written last.
    output.add(List.filled(packing.header_size, u8(0)))
    each_part(input, options.part_size, part => output.add(packing.add(part)))
    end = packing.finish()
    output.add(end.rest)
    output.rewrite(0, end.header)
  })
}

pub fn unpack_file(from: Path, to: Path, options: Options = Options {}) {
  input = io.open(from)
  var unpacking = Unpacking.new(threads: cores.count())

  // The file only gets its name if all of this succeeds, so wrong bytes are never saved.
  io.save_with(to, write => {
    each_part(input, options.part_size, part => write(unpacking.add(part)))
    _ = unpacking.finish()
  })
}

fn main() {
  io.save("shells.txt", "she sells sea shells on the sea shore\n".repeat(1_000_000))
  pack_file("shells.txt", "shells.packed")
  unpack_file("shells.packed", "shells.unpacked")
}
```

If it succeeds, the output has all of the input. If it fails, your files are as they were, even when the output is the input. It has these limits:
- If the disk fails just as the finished output is given its name, the call may fail with the whole new output in place of the old one.
- It refuses pipes and devices. A file that gives its size as 0, as the system's status files do, is packed whole but gets no smaller.
- It fails if the input changes while it's being read, as a log in use may. It misses a change that keeps the file's size and time.
- The whole file has one code, from a sample of 16 MB. A stretch that the sample misses can still grow.
- The output is a new file, so the disk needs room for it beside the old one, and other hard links keep the old data. Where there was no old one, it gets the usual permissions, and not the input's.

## Changing the package
The comment at the top of coder/decoder.stet says how decoding is laid out, the one in coder/code.stet says how words are found, and the one in coder/packed.stet gives both formats. NOTES.md has the rules to keep.

Run `stet prove --thorough` and `stet test --thorough --scripts`. After a change to coder/, run slow/release.sh and slow/speed.stet too. The file example is also in examples/files.stet, where it's tested, and test/readme.sh fails if the two differ.
