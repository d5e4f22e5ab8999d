# anywhere

A Huffman coder for bytes, whose one unbroken stream of bits is decoded by many threads, with no index.

Each thread starts in the middle of the stream and guesses that a word begins there. A wrong guess usually falls into step with the true reading within a few words, and from there on it's right. So each guess is joined to its neighbor where their boundaries first agree, and what it read before that is thrown away. If it doesn't fall into step, that piece is read again by one thread, which is slower and just as correct.

## Using it
Add this folder to your project with `stet add DIR local/anywhere`.

```stet
import cores
import local/anywhere

fn main() {
  data = "she sells sea shells on the sea shore"

  // Of some equally compact codes, this picks the one that falls into step soonest.
  choice = anywhere.build(data)
  Console.print("a guess is in step after {choice.recovery.mean_bits().to_fixed(1)} bits")

  // Packed bytes hold the code and the stream, and can be saved.
  packed = anywhere.pack(choice.code, data)
  Console.print(anywhere.unpack(packed, threads: cores.count()).utf8_lossy())

  // Or keep the code yourself, and have a bare stream.
  encoded = anywhere.encode(choice.code, data)
  decoded = anywhere.decode(choice.code, encoded.stream(), threads: cores.count())
  Console.print("{decoded.size} bytes came from {encoded.bit_count} bits")
}
```

| To | Call |
|-|-|
| Decode into memory that you already have, and see how the guesses did | `decode_into(code, stream, edit output, threads)` |
| Search for longer, or get the canonical code | `build(data, tries: 1024)`, or `tries: 1` |
| Decode another coder's stream, highest bit first | `Code.of(words)` and `Stream { bytes, bit_count }` |
| See how quickly any code recovers | `measure_recovery(code, data)` |

Packed data has no checksum, so a flipped bit can give wrong bytes and no failure. Its format is at the top of coder/packed.stet, and the way that decoding works is at the top of coder/decoder.stet.

## The demo
    stet build demo/main.stet -o tmp/demo
    tmp/demo          # on 64 MB of made-up text
    tmp/demo FILE

It builds a code, shows how much sooner that recovers than the canonical one, and times decoding on more and more threads. The search cuts a guess's recovery from 15.4 bits to 13.5 on source code, and from 39.0 to 19.7 on machine code.

## Speed
    stet build bench/main.stet -o tmp/bench
    tmp/bench 1024 logs sensor sparse base64 base64-unbroken FILE_OF_MACHINE_CODE

These are seconds for 1 GB, on four shared cores of an Intel Xeon with AVX-512, as the best of five runs. `unpack` also has to wait for the system to clear its new memory.

| Data | `build` | `pack` | `unpack` | `decode_into` | `decode_into`, 1 thread |
|-|-:|-:|-:|-:|-:|
| Log lines | 0.08 | 0.16 | 0.24 | 0.17 | 0.54 |
| Machine code | 0.12 | 0.25 | 0.30 | 0.23 | 0.66 |
| Sensor differences | 0.09 | 0.11 | 0.19 | 0.16 | 0.46 |
| 95% zeros | 0.11 | 0.17 | 0.13 | 0.10 | 0.30 |
| Base64 in lines | 0.22 | 0.23 | 0.27 | 0.19 | 0.63 |
| Base64, unbroken | 0.11 | 0.21 | 0.08 | 0.05 | 0.15 |

- Decoding leans on AVX-512's gathers and scatters. Built without them, it takes about twice as long. No other processor was timed.
- Threads wait for each other every few megabytes, so a busy machine can make decoding on four take up to three times as long.

## What's proved
- The code that the search chooses gives every byte a word of the same length as the code that it started from. So choosing for recovery can't lengthen any data, as long as encoding writes just the words, which is tested.
- No code that was tried measured better than the chosen one, and that includes the first. The measuring itself is only tested.
- Where two readings are said to meet, both really have a boundary there, and the symbols that lead up to it come from the earlier piece's reading and not from the guess. This takes the lookup of a single word on trust, which is only tested. So is finding the first such place.
- No bytes can make the reading of a packed header panic, or make `unpack` set aside a result of more than eight times their size.

## What's checked at run time
- A guess is only kept if its seam starts from the true boundary.
- The other indexes and sums, wherever the compiler couldn't show that they're safe.

## What's only tested
- Decoding gives what a plain reader gives, one bit at a time from the start, for any number of threads and any size of piece. That includes codes with gaps or with words of up to 56 bits, codes that never fall into step, and damaged streams, which have to fail at the same bit, with no panic and no guessed symbol in the output.
- That holds for each of the ways to read a stream, which are chosen by its code and by a look at its words.
- Encoding writes the words one after another, and unpacking undoes packing.
- The code that the search starts from is as compact as Huffman's.
- test/large.stet decodes on real threads and with real vector instructions, up to a stream of more than 2³² bits.
