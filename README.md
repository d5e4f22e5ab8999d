# anywhere

A Huffman coder for bytes, whose one unbroken stream of bits is decoded by many threads, with no index.

Each thread starts in the middle of the stream and guesses that a word begins there. A wrong guess usually falls into step with the true reading within a few words, and from there on it's right. So each guess is joined to its neighbor where their boundaries first agree, and what it read before that is thrown away. If it doesn't fall into step, that piece is read again by one thread, which is slower and just as correct.

## Using it
Add this folder to your project with `stet add DIR local/anywhere`. Your first release takes a few minutes, since it proves the parts of the package that you use.

```stet
import cores
import local/anywhere

fn main() {
  data = "she sells sea shells on the sea shore"

  // Of some equally compact codes, this picks the one that falls into step soonest.
  choice = anywhere.build(data)
  Console.print("a guess is in step after {choice.recovery.mean_bits().to_fixed(1)} bits")

  // Packed bytes hold the code, the stream and a checksum, and can be saved.
  packed = anywhere.pack(choice.code, data)
  Console.print(anywhere.unpack(packed, threads: cores.count()).utf8_lossy())

  // Or keep the code yourself, and have a bare stream.
  encoded = anywhere.encode(choice.code, data)
  decoded = anywhere.decode(choice.code, encoded.stream(), threads: cores.count())
  Console.print("{decoded.size} bytes came from {encoded.bit_count} bits")
}
```

| To | Call |
|-|-|
| Decode into memory that you already have, and see how the guesses did | `decode_into(code, stream, edit output, threads)` |
| Unpack into memory that you already have, and get the data's size | `unpack_into(packed, edit output, threads)` |
| Search for longer, or get the canonical code | `build(data, tries: 1024)`, or `tries: 1` |
| Estimate how quickly any code recovers | `measure_recovery(code, data)` |

`decode_into` and `unpack_into` write at the front of `output`, and leave the rest alone. If it's too short, they fail with `NoRoom`, which says how many bytes are `needed`. Damage is reported ahead of that, so even a call with no memory reads the whole stream.

For `threads`, pass the number of cores. It's an upper limit, and no stream is read on more than 64. Each thread costs about 8 MB of scratch space at most, even if there's no core for it, since the number isn't cut down to the cores. Unpacking 1 GB took 0.4 GB more memory on 64 threads than on four.

**Data that's unlike a code's sample can grow.** Bytes that were rare in the sample have long words, so random bytes take about twice their size with a code from log lines. Build the code from all of your data, or from a sample of all through it.

### Damage
Packed data has a checksum of 64 bits, which unpacking always checks. A change to any one byte is always refused, and other accidental damage slips through far less than once in four billion times. It doesn't stop someone who changes the data on purpose. If nothing else is wrong with damaged data, the failure is `wrong_checksum`. `unpack_into` writes nothing unless the checksum matches, so your memory keeps what it had.

**Data in the old format, which begins with "ANY1", has no such protection.** It still unpacks, but a flipped bit can give wrong bytes and no failure, as it can in a bare stream, and `unpack_into` may have written some bytes before it fails. To protect it, unpack it and pack it again. Earlier versions of this package refuse the new format as `not_packed`.

Both formats are at the top of coder/packed.stet, and the way that decoding works is at the top of coder/decoder.stet.

### Another coder's stream
Give `Word.of` and `Stream.of` the numbers just as you read them, in any type of integer. If the file is damaged or cut short, they fail and say why. The stream has the highest bit of each byte first.

```stet
import cores
import local/anywhere { Code, Stream, Word }

// Each row of the table has a symbol, its word's bits and their length.
fn read_file(table: [(Int, Int, Int)], bytes: [u8], bit_count: Int) -> Text {
  words = table.map(((symbol, bits, length)) => Word.of(symbol, bits, length))
  stream = Stream.of(bytes, bit_count)
  anywhere.decode(Code.of(words), stream, threads: cores.count()).utf8_lossy()
}

fn main() {
  table = [(97, 0b0, 1), (98, 0b10, 2), (99, 0b11, 2)]
  Console.print(read_file(table, [0x5a, 0xd6], 16))  // abcabcabca

  // This file was cut short.
  message = read_file(table, [0x5a], 16) catch e { "{e}" }
  Console.print(message)  // the stream is said to have 16 bits, and its bytes have 8
}
```

For numbers of your own, you can write `Word { symbol, bits, length }` and `Stream { bytes, bit_count }`, which panic if the numbers are impossible.

### In parts
For data that's larger than memory, or is still arriving, start one of these with `new`. Give `add` each part in order, of any size, and then call `finish`. However you cut the input, you get the verdict of the call on the whole, and on success the very same bytes.

| Start with | `add(part)` returns | `finish()` returns |
|-|-|-|
| `Decoding.new(code, bit_count, threads)` | The symbols whose words the part completes | The count of symbols |
| `Unpacking.new(threads)` | The same | The same |
| `Encoding.new(code)` | The bytes of the stream that the part completes | `rest`, which is the padded last byte or is empty, and `bit_count` |
| `Packing.new(code)`, which has the `header_size` | The same | `rest` and `header` |

**When you unpack in parts, trust nothing until `finish` has succeeded.** The checksum can only be judged at the end, so damaged data may give wrong bytes before it fails.

```stet
import cores
import file_changes
import io
import random
import local/anywhere { Packing, Unpacking }

// How many bytes to read at a time, and how many codes to try.
pub data Options { part_size: Size = 16 << 20, tries: anywhere.Tries = 256 }

const slice_size = 16 << 10
const most_slices = 1024

fn read_part(file: io.File, at: Int, most: Size) -> List<u8> {
  var part = List.filled(most, u8(0))
  size = file.read_at(at, edit part)
  part.truncate(size)
  part
}

// This reads until the file ends, since the system's status files give their size as 0.
fn each_part<E>(file: io.File, size: Size, use: fn([u8]) fails E | io.Error) fails E | io.Error {
  file.fail_if_changed(() => {
    var at = 0
    loop {
      part = read_part(file, at, size)
      if part.is_empty() { return }
      use(part)
      at += part.size
    }
  })
}

// Takes a slice from each stretch of the file, at random so as not to keep time with its records.
fn sample_of(file: io.File) -> List<u8> {
  size = file.size()
  stretch = max(slice_size, size.ceil_div(most_slices))
  var sample = List<u8>(), rng = random.new(0)
  for start in 0..size by stretch {
    sample.extend(read_part(file, start + rng.between(0, stretch - slice_size), slice_size))
  }

  // The rest may have any byte, so the sample gets one of each.
  sample + List.filled_by(256, byte => u8(byte))
}

pub fn pack_file(from: Path, to: Path, options: Options = Options {}) {
  input = io.open(from)
  var packing = Packing.new(anywhere.build(sample_of(input), options.tries).code)

  // The file only gets its name if all of this succeeds, so `to` can even be the input.
  file_changes.save_by_writer(to, (edit output) => {
    // This leaves room for the header, which is written last.
    output.add(List.filled(packing.header_size, u8(0)))
    each_part(input, options.part_size, part => output.add(packing.add(part)))
    end = packing.finish()
    output.add(end.rest)
    output.rewrite(0, end.header)
  })
}

pub fn unpack_file(from: Path, to: Path, options: Options = Options {}) {
  input = io.open(from)
  var unpacking = Unpacking.new(threads: cores.count())

  // The file only gets its name if all of this succeeds, so wrong bytes are never saved.
  io.save_with(to, write => {
    each_part(input, options.part_size, part => write(unpacking.add(part)))
    _ = unpacking.finish()
  })
}

fn main() {
  io.save("shells.txt", "she sells sea shells on the sea shore\n".repeat(1_000_000))
  pack_file("shells.txt", "shells.packed")
  unpack_file("shells.packed", "shells.unpacked")
}
```

To release this example, grant it its files with the lines that `stet needs FILE block` prints. If it succeeds, the output has all of the input. If it fails, your files are as they were, even when the output is the input. It has these limits:
- It takes plain files and the system's status files, and refuses pipes and devices. A file that gives its size as 0 has no sample, so it's packed whole but gets no smaller.
- It fails if the input changes while it's being read, as a log in use may. It goes by the file's size and time, and so misses a change that keeps both.
- The whole file has one code, from a sample of 16 MB. A stretch that the sample misses can still grow.
- The output is a new file, so the disk needs room for it beside the old one, and other hard links keep the old data. Where there was no old one, it gets the usual permissions, and not the input's.
- If the disk fails just as the finished output is given its name, the call fails, but the output may be there, whole, in place of the old one.

For any work in parts:
- No symbol is held back, so you can salvage the start of a file that's cut short. None comes from beyond the count of bits, the header's count of symbols, or a bit where no word starts.
- In decoding and unpacking, only `not_packed` and `bad_code` come before the end. `Decoding` takes its count of bits just as you read it, and its end fails as `Stream.of` and then `decode` would.
- After a failure, every call fails in the same way.
- Memory depends on the size of a part and on the threads. For 5 GB of log lines in parts of 16 MB on four threads, a whole program took 40 MB to pack and 105 MB to unpack.

## The demo
    stet build demo/main.stet -o tmp/demo
    tmp/demo          # on 64 MB of made-up text
    tmp/demo FILE

It builds a code, shows how much sooner that recovers than the canonical one, and times decoding on more and more threads. The search cuts a guess's recovery from about 15 bits to 11 on Python's source code, and from about 55 to 30 on LLVM's machine code.

## Speed
    stet build bench/main.stet -o tmp/bench
    tmp/bench 1024 logs sensor sparse base64 base64-unbroken FILE_OF_MACHINE_CODE

These are seconds for 1 GB, on four shared cores of an Intel Xeon with AVX-512, as the best of ten runs. `unpack` also has to wait for the system to clear its new memory.

| Data | `build` | `pack` | `unpack` | `decode_into` | `decode_into`, 1 thread |
|-|-:|-:|-:|-:|-:|
| Log lines | 0.11 | 0.20 | 0.22 | 0.21 | 0.42 |
| Machine code | 0.13 | 0.22 | 0.33 | 0.25 | 0.79 |
| Sensor differences | 0.10 | 0.16 | 0.21 | 0.16 | 0.47 |
| 95% zeros | 0.14 | 0.14 | 0.12 | 0.09 | 0.26 |
| Base64 in lines | 0.26 | 0.22 | 0.27 | 0.19 | 0.45 |
| Base64, unbroken | 0.10 | 0.24 | 0.11 | 0.05 | 0.16 |

- On log lines, the checksum makes `pack` and `unpack` take about a tenth longer, on four threads or on one, and up to about a fifth on a busy machine.
- Decoding leans on AVX-512's gathers and scatters. Built without them, it takes about twice as long. No other processor was timed.
- The search in `build` takes longer if many guesses are lost, which came to half a second for data in long runs.
- If a code never falls into step, most of its stream is read again by one thread, so more threads hardly help. The time then depends on how many pieces happen to start in step, and can double or halve with the limit on threads.
- Threads wait for each other every few megabytes, so a busy machine can make decoding on four take up to three times as long.

Long words take longer, which only shows if the data has many of them. These are nanoseconds for each word on one thread, on an AMD EPYC with AVX-512.

| Words | How they're found | Time |
|-|-|-:|
| Up to 12 bits | Several for each lookup | 0.4 on log lines |
| 13 to 18 bits | By a second lookup | 2 |
| 19 to 56 bits | By a search, with vectors | 3.5, whatever the length |

- Words of 13 to 18 bits are searched for too in a stream that's nearly all one symbol, and when they begin in more than 63 different ways in their first 12 bits.
- A thread reads 32 pieces at once. If only four or fewer are at such words, or a piece has to be read again, each search is made by itself and takes about 35 ns.

`bench/parts.stet` times working in parts, on 1 GB of log lines and without the disk. These are seconds too, from a later day.

| Work | Whole | Parts of 16 MB | Parts of 64 KB |
|-|-:|-:|-:|
| Encoding | 0.12 | 0.11 | |
| Packing | 0.12 | 0.11 | |
| Decoding, 4 threads | 0.44 | 0.15 | |
| Unpacking, 4 threads | 0.18 | 0.16 | 0.75 |
| Unpacking, 1 thread | 0.55 | 0.49 | 0.68 |

A part of 64 KB is too small for more threads to help. Parts of a few kilobytes are much slower, at 4 to 7 seconds for 1 GB.

It times `unpack_into` too. In one run on the same data, that took 0.13 seconds on four threads and 0.45 on one, where `unpack` took 0.21 and 0.63. Memory that has never been written to still has to be cleared by the system, and then the two take about as long.

## What's proved
These hold for every code and stream, on one thread or more, and are proved of the code that really runs. A *word* is the bits that stand for one byte. The *plain reading* takes one word at a time from the first bit, and stops where no whole word starts. The *canonical code* is the one that `build` starts its search from.

The claims are in anywhere.stet and proved.stet, and their lemmas are mostly in coder/proofs/. The plain reading is in coder/reading.stet, and a plain writing in coder/writing.stet.

- **Decoding gives what the plain reading does.** If that stops before the stream's end, decoding fails at the same bit. This includes codes that never fall into step.
- **No unconfirmed guess reaches your output.** Even when `decode_into` or `unpack_into` fails, each byte of the output is either what the plain reading has there or is left alone.
- **Encoding writes just the words,** one after another. It only fails if a byte has no word, and names the first such byte. `measure_recovery` fails in just the same way.
- **You get back what you put in,** from `decode` after `encode` and from `unpack` after `pack`. Data in the old format unpacks exactly too. What `unpack` makes of any other bytes doesn't depend on the threads either.
- **`unpack_into` fails just as `unpack` does, whatever the size of your memory.** Where `unpack` succeeds, it writes the very same bytes at the front, says how many, and leaves the rest alone. If they don't fit, it says how many it needs and writes nothing.
- **If any one byte of what `pack` returned is changed, `unpack` and `unpack_into` fail,** wherever that byte is, and your memory is left as it was. Nothing is written to it whenever the checksum doesn't match.
- **However you cut the input, on any number of threads, working in parts succeeds or fails just as the call on the whole does, and on success gives the very same bytes.** That's for decoding, unpacking, encoding and packing. So unpacking in parts never succeeds if one byte of what `pack` returned has changed. The header that packing ends with takes just `header_size` bytes.
- **Each part gives just the symbols that it adds to the plain reading,** up to the count of bits and the header's count of symbols, even if the end then fails. So none is a guess, and none is held back. In encoding and packing, each part gives just the whole bytes that it adds to the stream.
- **After a failure in parts, every later call fails in the same way.** Decoding never fails before `finish`, and unpacking only as `not_packed` or `bad_code`.
- **No input makes working in parts panic,** until a stream has more than 2⁵⁶ bits, which is eight petabytes.
- **No stream makes `decode`, `decode_into`, `unpack` or `unpack_into` panic or run forever,** nor does any size of output. What `unpack` returns is at most eight times the size of its input, and a header that asks for more is refused. No data makes `encode` or `pack` panic.
- **No numbers make `Word.of`, `Code.of` or `Stream.of` panic.** `Word.of` and `Stream.of` refuse just the numbers that can't be a word or a stream, with the right reason, and keep any others as they are.
- **The code from `build` has a word for each byte of the data, and no code is more compact for it.** That's among all prefix codes with words of up to 56 bits, so it's as compact as Huffman's wherever that keeps to 56.
- **Choosing for recovery never lengthens a stream,** for this data or any other. Each byte's word is as long as it is in the canonical code.
- **No code that was tried measured better than the chosen one,** and that includes the canonical code. The search makes as many tries as you ask for, unless one measures as always in step.
- **The place where a guess first falls into step is found, if the decoder looks that far.** That it looks far enough, and then keeps the guess, is only tested.

### Where the proofs stop
- They're about the source. They take it that the compiler's vector instructions are right, and that a parallel loop has a plain loop's result.
- A `threads` or `tries` of less than 1 panics at your call.
- They don't cover running out of memory or stack. The only recursion fills a table, and is four calls deep.
- What's said of `build` and `measure_recovery` holds for the calls that return. That they don't panic is only tested.
- They don't say that a measurement is true to the data, or that the search's tries differ. One that always measured 0 would meet them.
- What's said of the results of working in parts is for up to 256 TB in all, since the calls on whole data can't take more.
- They say nothing about speed, or how much memory any call takes while it runs. A decoder that threw every guess away would meet them.
- The plain reading of a damaged stream needn't be your data, and it often reaches the end. The only damage that's proved to be always refused is one changed byte of packed data in the new format. Refusing data that's cut short, or damaged in more places, is only tested.
- They don't say which failure a bad header gets, or that a call keeps to its limit on threads.

## What's checked at run time
- A guess is only kept if it was joined to a reading that starts from a true boundary. The proofs show that this check never fails.
- In `build` and `measure_recovery`, the indexes and sums that the compiler couldn't show to be safe, and that each code which is made is a prefix code.

## What's only tested
- Measuring recovery gives what plain readers and the decoder's own guesses would find. On large data it's an estimate, which test/measured.stet compares with plain readers on 200 made-up cases with rows, runs and repeats.
- The search does find better codes.
- `build` and `measure_recovery` don't panic.
- Guesses only start where a boundary could be, those that fall into step are kept, the tables have long words, the search with vectors misses no word, and the way of reading suits the stream.
- No stream or limit on threads makes the scratch space large. slow/speed.stet checks that long words take at most four times as long as those of 18 bits, and that on 1 GB no limit takes over twice as long as one thread.
- A program that uses the package can be released. slow/release.sh releases each example above, and a program for each call. The scripts in slow/ are run by hand.
- The file example keeps your data. examples/files.tests, test/files.sh and test/mixed.stet try it with links, wrong sizes, files that change, a fault at each call to the disk, and mixed data.
- The counts of pieces in a `Report` are right.
- Choosing for recovery doesn't change the size of a packed header.
- Each kind of damage to a header gets its own failure, which is the same in both formats.
- Packed data is refused if it's cut short or runs on, or has stretches that are zeroed, overwritten, swapped or copied. How seldom such damage slips through is reckoned from the checksum's design, in coder/checksum.stet, and isn't proved.
- Memory in parts doesn't grow. test/memory.stet packs 5 GB to a temporary file of 3.5 GB and unpacks it, in under 256 MB. The speed in parts is only timed by hand.
- `unpack_into` makes no second copy of the data. test/reload.stet unpacks 1 GB five times on four threads, in under 100 MB beyond the packed bytes and the memory. It took about 40 MB. Its speed is only timed by hand.
- The old format, as the proofs describe it, is what earlier versions wrote.
- The built program, with real threads and vector instructions. test/varied.stet compares it with a coder that goes one bit at a time, on 400 made-up codes and streams, some of them damaged, both whole and in parts. test/large.stet goes up to a stream of more than 2³² bits.

The other tests also compare each part with the plain coder in coder/plain.tests, which shares nothing with the proofs' plain reading and writing.
