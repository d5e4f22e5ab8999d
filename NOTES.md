# Notes

## Open questions about the spec
- **What is a symbol?** The spec doesn't say. It's a byte here.
- **Which codes are "equally compact"?** Here, those that give every byte a word of the same length as the Huffman code does, so they're equally compact on any data. Other Huffman codes that exist only because two counts tie aren't tried.

## Rules that must always hold
1. I get back exactly the bytes that I encoded.
2. However many threads I ask for, I get what one thread reading from the first bit would get. That includes where it says a damaged stream is damaged.
3. A guessed symbol never reaches my output unless a true boundary has confirmed it, even when the call fails.
4. A code that never falls into step still decodes correctly.
5. Choosing a code for recovery never makes my coded data longer, and the code I get is the quickest to recover of those that were tried.
6. No stream, however damaged, crashes my program.

## Other rules
- A word has at most 56 bits. A Huffman code only needs more for about a terabyte of very skewed data, and then `build` gives the most compact code that keeps to 56.
- Data with only one distinct byte gets a word of one bit, and empty data gets a code with no words.
- A guess starts at any multiple of the greatest common divisor of the words' lengths, since no boundary can be anywhere else. So a code whose words all have one length is always in step, and `build` doesn't search further. If it has every word of that length, it's decoded with no guesses, and the report has one joined piece for each thread.
- A guess that isn't in step within 32,768 bits, or gets stuck more than 1,024 times, is given up, and one thread reads its piece again.
- `threads` is an upper limit. A stream gets at most one for each 32 KB, and no more run at once than the program has cores. Each needs up to 8 MB of scratch space. Building and encoding use every core, and on large data building needs 1 MB for each.
- If a stream is damaged and the output is also too short, `decode_into` reports the damage.
- Recovery is measured by up to 2,048 guesses, which are drawn from all through the data and followed through it. So it's an estimate, and can miss what happens in less than about a thousandth of the stream. Of codes that tie, the one that was tried first is kept.
