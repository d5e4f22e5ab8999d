# Notes

## Open questions about the spec
- **What is a symbol?** The spec doesn't say. It's a byte here.
- **Which codes are "equally compact"?** Here, those that give every byte a word of the same length as the Huffman code does, so they're equally compact on any data. Other Huffman codes that exist only because two counts tie aren't tried.

## Rules that must always hold
1. I get back exactly the bytes that I encoded.
2. However many threads I ask for, I get what one thread reading from the first bit would get. That includes where it says a damaged stream is damaged.
3. A guessed symbol never reaches my output unless a true boundary has confirmed it, even when the call fails.
4. A code that never falls into step still decodes correctly.
5. Choosing a code for recovery never makes my coded data longer, and the code I get is the quickest to recover of those that were tried.
6. No stream, however damaged, crashes my program.
