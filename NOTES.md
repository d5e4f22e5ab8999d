# Notes

## Open questions about the spec
- Rule 11 can't hold if the disk fails while the file example's finished output is being renamed, or that name is being synced. The call then fails, and the output is either the old file or all of the new one. Is that acceptable? Hiding the failure would report success for a file that a power cut could lose.
- A stream that never falls into step can take about twice as long with one limit on threads as with another, by the luck of where its pieces start. Is that meant to be within the bound on time below? It's taken not to be.

## Rules that must always hold
1. I get back exactly the bytes that I encoded or packed, even if I packed them in the old format.
2. However many threads I ask for, and whatever the lengths of my code's words, I get what one thread reading from the first bit would get. That includes where it says a damaged stream is damaged.
3. A guessed symbol never reaches my output unless a true boundary has confirmed it, even when the call fails or I decode in parts.
4. A code that never falls into step still decodes correctly.
5. Choosing a code for recovery never makes my coded data longer, and the code I get is the quickest to recover of those that were tried.
6. No stream, however damaged, crashes my program, whole or in parts, and nor do any numbers from a damaged file, or any size of memory to unpack into.
7. If any one byte of my packed data has changed, I get a failure and no data, and it's the same failure on any number of threads. So memory that I unpack it into is left as it was. Data in the old format has no such protection. Unpacking in parts, and nothing else, may give me wrong bytes before it fails, but it never ends in success.
8. However I cut the input into parts, and on any number of threads, I get the verdict of the call on the whole, and on success the very same bytes.
9. If I unpack into memory that's long enough, I get the verdict that unpacking gives, and on success the very same bytes, on any number of threads.
10. A program that uses the package as README.md shows can be released.
11. If README.md's file example succeeds, I can get back every byte of my file. If it fails, my files are as they were.

## Other rules
- A symbol is a byte.
- Codes are "equally compact" if each byte's word has the same length in both. Other Huffman codes that exist only because two counts tie aren't tried, though one may recover sooner.
- A word has at most 56 bits. A Huffman code only needs more for about a terabyte of very skewed data, and then `build` gives the most compact code that keeps to 56.
- Data with only one distinct byte gets a word of one bit, and empty data gets a code with no words.
- A guess starts at any multiple of the greatest common divisor of the words' lengths, since no boundary can be anywhere else. One that gets stuck starts again at the next multiple. A code whose words all have one length is always in step, and `build` doesn't search further. If it has every word of that length, it's decoded with no guesses, and the report has one joined piece for each thread.
- A guess that isn't in step within 32,768 bits, or gets stuck more than 1,024 times, is given up, and one thread reads its piece again.
- `threads` is an upper limit, and isn't cut down to the cores. A stream gets at most one for each 32 KB and 64 in all, and no more run at once than the program has cores. Building, encoding and measuring use every core, and on large data building needs 1 MB for each. Stet itself may use idle cores to clear a megabyte or more of memory, whatever the limit.
- For a gigabyte or more on four cores, no limit on threads takes over twice as long as one thread, in any call that decodes or unpacks.
- Random bytes take at most four times as long to decode with a code from 16 MB of log lines as with one from 1 MB, when each sample also has one of each byte.
- The file example packs 16 MB of log lines and 512 MB of random bytes to at most 565,000,000 bytes, in either order.
- A benchmark prints its usage and exits with 2 if its megabytes are negative or more than 2³⁶. Fewer may still run out of memory.
- If a stream is damaged and the output is also too short, `decode_into` reports the damage.
- Recovery is measured by up to 2,048 guesses, which are drawn from all through the data and followed through it. One that gets stuck starts again, as in decoding. It's an estimate, and can miss what happens in less than about a thousandth of the stream. Of codes that tie, the one that was tried first is kept.
- `unpack` only blames the checksum if it finds nothing else wrong, so it decodes the whole stream first. A change to one of the first four bytes is `not_packed`.
- Where `unpack` would fail, `unpack_into` fails in just the same way, even if the memory is too short as well. So it reads the whole stream before it says how many bytes it needs.
- `unpack_into` writes nothing if the memory is too short, the header is bad or the checksum doesn't match. After any other failure, which takes damage to the old format or a checksum that matches a bad stream, the memory may hold some of the stream's first symbols, up to the header's count of them.
- `unpack_into` makes no second copy of the data. For 1 GB of log lines on four threads, it takes under 100 MB beyond the packed bytes and the memory, and is no slower than `unpack`.
- The checksum adds eight bytes, whatever the data or the code. On 1 GB of log lines it may make `pack` and `unpack` take about a quarter longer at most, on four threads or on one, and `unpack` keeps to its limit on threads for it.
- `Stream.of` refuses a count of bits that's negative or more than its bytes have, and gives both counts.
- `Word.of` refuses a symbol that isn't a byte, or else a length that isn't from 1 to 56, or else bits that are negative or don't fit in that length. It names the symbol, and says which.
- Decoding or unpacking a part gives every symbol whose word it completes, and none from beyond the count of bits, the header's count of symbols or a bit where no word starts. A negative count of bits gives none.
- Only two failures of decoding or unpacking come before the end. `not_packed` comes with the fourth byte. `bad_code` comes with the byte that shows a word to be impossible, or else with the last byte of the table of words.
- Encoding or packing a part gives the bytes of the stream that it completes. A part that has a byte with no word gives nothing, and its failure names the first such byte.
- After any failure in parts, even the end's, every call fails in the same way.
- An end that succeeds changes nothing, so a later part goes on as if the end hadn't been asked for. In encoding and packing, what follows then takes the place of the padded last byte.
- Memory in parts depends only on the size of a part and on the threads. On four threads, log lines in parts of 16 MB take under 256 MB either way, and at most half as long again as the whole. Parts of 64 KB take at most twice as long to unpack as the whole does on one thread.
- A stream in parts can have up to 2⁵⁶ bits, which is eight petabytes. A failure couldn't name a later bit, so going beyond that panics.
