# Reviews

## 2027-01-09, of ffcfe94
There are three bugs. No call of the package returned wrong bytes or a wrong verdict.

### Bugs, worst first
1. **A program that calls `build` can't be released.**
   - Input: make a new project, run `stet add DIR local/anywhere`, save README.md's first example as main.stet, and run `stet release main.stet`. The third example fails too, and so does a `main` that only prints `anywhere.build("abracadabra", tries: 1).code.words.size`.
   - Right answer: a release. SPEC.md asks for a package that other programs import, and `build` is its only way to get a Huffman code.
   - What it did: `release: FAILED: the claim at deps/local.anywhere/coder/recovery.stet:36 isn't proved.` It says that it couldn't prove `first_missing(code, @data) is none`, at builder.stet:62. In the caller's project, `stet prove` fails in the same way, with or without `--thorough`. `stet prove deps` passes, and the release still fails after it. `stet build` works, and callers of everything but `build` do release.
2. **README.md's `pack_file` destroys a file that's packed onto itself, and succeeds.** This is the example that users will copy, and not the package's own code.
   - Input: `pack_file("s", "s")`, where s has 1,000,000 bytes of the line "she sells sea shells". It's the same if the second name is a link to s.
   - Right answer: packed data that unpacks to those bytes, or else a failure that leaves s alone. `unpack_file` works onto its own input.
   - What it did: it succeeded, and left s with 1,396 bytes. Those have a good checksum, and unpack to just the first 1,047 bytes. The rest is lost, with no warning.
3. **With a very high limit on threads, the time grows with the square of the data's size.**
   - Input: pack `log_lines(5120)` from bench/samples.stet with the code from `build`, and call `unpack_into` with `threads` of 1,000,000 or `Int.max_value()`, on four cores.
   - Right answer: the data in a few seconds, since even one thread takes under 3. NOTES.md calls `threads` an upper limit, and README.md gives memory as the only cost of a million.
   - What it did: it gave the right bytes, in the seconds below. The ranges are over two or three runs.

   | Log lines | 1 GB | 2 GB | 4 GB | 5 GB |
   |-|-:|-:|-:|-:|
   | 4 threads | 0.2 | 0.3 to 0.4 | 0.6 to 0.9 | 0.8 to 1.1 |
   | A million or more | 1.1 to 2.3 | 5 to 13 | 26 to 75 | 40 to 94 |

### For the owner to decide
These look deliberate, but could hurt a user.
- The old format has no checksum. Take "abracadabra" in that format, which ends in 4e ac 9c. With 98 as its last byte, it unpacks as "abracadabda" and succeeds. With 4f for 4e, `unpack_into` fails after it has written "abrdcbbra". Neither call tells the caller that the data had no checksum.
- Unpacking in parts gives wrong bytes before it fails. With one bit flipped, "abcbca" came out as "accbca", and only `finish` said so.
- `decode_into` writes over memory that's too short, where `unpack_into` leaves it alone. Five dots became "abcbc" before `NoRoom`.
- `threads` isn't cut down to the cores, so in bug 3 the call also took 9.2 GB more memory, against 35 MB on four threads.
- `threads` of 0 panics in the caller, as `cores.count() - 1` would on a machine with one core.

### Tried, with no fault
- 40,000 packed files in both formats, most of them damaged, against a reader written separately in Python. Each went through `unpack`, `unpack_into` with memory of around the right size, and `Unpacking` in parts of 1 and 2,500 bytes.
- 2,500 new cases of test/varied.stet, and 60 more under valgrind, which has no AVX-512.
- 18 kinds of data at 256 MB on 1, 4 and 64 threads, among them runs, base64, DNA and nearly even bytes. Also empty data, one byte, and 3,000 small builds.
- 400 mixes of runs and noise, to see whether the chosen code has clearly more pieces read again than the canonical one. It never did, and had clearly fewer in 29.
- Six callers at once, a task past its deadline, a task stopped in the middle of a call, a copy of a `Packing` taken midway, and `finish` after every part.
- README.md's file example on an empty file, a packed file, a file that's cut short, and files whose first 16 MB are unlike the rest.
