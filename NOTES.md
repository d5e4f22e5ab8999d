# Notes

## Rules that must always hold
1. I get back exactly the bytes that I encoded or packed, even if I packed them in the old format.
2. However many threads I ask for, and whatever the lengths of my code's words, I get what one thread reading from the first bit would get. That includes where it says a damaged stream is damaged.
3. A guessed symbol never reaches my output unless a true boundary has confirmed it, even when the call fails or I decode in parts.
4. A code that never falls into step still decodes correctly.
5. Choosing a code for recovery never makes my coded data longer, and the code I get is the quickest to recover of those that were tried.
6. No stream, however damaged, crashes my program, whole or in parts, and nor do any numbers from a damaged file, or any size of memory to unpack into.
7. If any one byte of my packed data has changed, I get a failure and no data, and it's the same failure on any number of threads. So memory that I unpack it into is left as it was. Data in the old format has no such protection. Unpacking in parts, and nothing else, may give me wrong bytes before it fails, but it never ends in success.
8. However I cut the input into parts, and on any number of threads, I get the verdict of the call on the whole, and on success the very same bytes.
9. If I unpack into memory, on any number of threads, I get any failure that unpacking would give, even if the memory is too short as well. Otherwise I get the very same bytes, or, if they don't fit, their count and nothing written.
10. A program that uses the package as README.md shows can be released.
11. If README.md's file example succeeds, I can get back every byte of my file. If it fails, my files are as they were, with one exception: if the disk fails as the finished output is given its name, the call may fail with the whole new output in place.

## Other rules

### Codes
- Codes are "equally compact" if each byte's word has the same length in both. Other Huffman codes that exist only because two counts tie aren't tried, though one may recover sooner. Of codes that measure the same, the one that was tried first is kept.
- Data with only one distinct byte gets a word of one bit, and empty data gets a code with no words.
- Recovery is measured by up to 2,048 guesses, which are drawn from all through the data and followed through it. It can miss what happens in less than about a thousandth of the stream.
- `Word.of` refuses a symbol that isn't a byte, or else a length that isn't from 1 to 56, or else bits that are negative or don't fit in that length. It names the symbol, and says which. `Stream.of` refuses a count of bits that's negative or more than its bytes have.

### Guesses and threads
- In decoding and in measuring, a guess starts at a multiple of the greatest common divisor of the words' lengths, and one that gets stuck starts again at the next. So a code whose words all have one length is always in step, and `build` doesn't search further. If it has every word of that length, it's decoded with no guesses, and the report has one joined piece for each thread.
- A guess that isn't in step within 32,768 bits, or gets stuck more than 1,024 times, is given up, and one thread reads its piece again.
- A stream gets at most one thread for each 32 KB, and no more run at once than the program has cores. Unpacking keeps to the same limit for the checksum. Building, encoding and measuring use every core, and on large data building needs 1 MB for each. Stet itself may use idle cores to clear a megabyte or more of memory, whatever the limit.

### Damage
- Unpacking only blames the checksum, which adds eight bytes to any data, if it finds nothing else wrong. A change to one of the first four bytes is `not_packed`.
- `unpack_into` writes nothing if the header is bad. If it fails on a stream in the old format, or on a bad one whose checksum matches, the memory may hold some of the stream's first symbols, up to the header's count of them.

### Parts
- Only two failures of decoding or unpacking come before the end. `not_packed` comes with the fourth byte. `bad_code` comes with the byte that shows a word to be impossible, or else with the last byte of the table of words.
- `Decoding` takes any count of bits, and its end fails as `Stream.of` and then `decode` would. A negative count gives no symbols.
- In encoding and packing, a part that has a byte with no word gives nothing, and its failure names the first such byte.
- An end that succeeds changes nothing, so a later part goes on as if the end hadn't been asked for. In encoding and packing, what follows then takes the place of the padded last byte.

### Time and size
- For a gigabyte or more on four cores, no limit on threads takes over twice as long as one thread, in any call that decodes or unpacks. This doesn't cover a stream that never falls into step.
- Random bytes take at most four times as long to decode with a code from 16 MB of log lines as with one from 1 MB, when each sample also has one of each byte.
- On 1 GB of log lines, the checksum makes `pack` and `unpack` take about a quarter longer at most, on four threads or on one. On four, `unpack_into` is no slower than `unpack`, and takes under 100 MB beyond the packed bytes and the memory.
- On four threads, log lines in parts of 16 MB take under 256 MB either way, and at most half as long again as the whole. Parts of 64 KB take at most twice as long to unpack as the whole does on one thread.
- The file example packs 16 MB of log lines and 512 MB of random bytes to at most 565,000,000 bytes, in either order.
- A benchmark prints its usage and exits with 2 if its megabytes are negative or more than 2³⁶. Fewer may still run out of memory.
