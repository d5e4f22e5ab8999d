# Reviews

The five bugs below have since been fixed.

## 2027-01-09, of ffcfe94
There are three bugs. No call of the package returned wrong bytes or a wrong verdict.

### Bugs, worst first
1. **A program that calls `build` can't be released.**
   - Input: make a new project, run `stet add DIR local/anywhere`, save README.md's first example as main.stet, and run `stet release main.stet`. The third example fails too, and so does a `main` that only prints `anywhere.build("abracadabra", tries: 1).code.words.size`.
   - Right answer: a release. SPEC.md asks for a package that other programs import, and `build` is its only way to get a Huffman code.
   - What it did: `release: FAILED: the claim at deps/local.anywhere/coder/recovery.stet:36 isn't proved.` It says that it couldn't prove `first_missing(code, @data) is none`, at builder.stet:62. In the caller's project, `stet prove` fails in the same way, with or without `--thorough`. `stet prove deps` passes, and the release still fails after it. `stet build` works, and callers of everything but `build` do release.
2. **README.md's `pack_file` destroys a file that's packed onto itself, and succeeds.** This is the example that users will copy, and not the package's own code.
   - Input: `pack_file("s", "s")`, where s has 1,000,000 bytes of the line "she sells sea shells". It's the same if the second name is a link to s.
   - Right answer: packed data that unpacks to those bytes, or else a failure that leaves s alone. `unpack_file` works onto its own input.
   - What it did: it succeeded, and left s with 1,396 bytes. Those have a good checksum, and unpack to just the first 1,047 bytes. The rest is lost, with no warning.
3. **With a very high limit on threads, the time grows with the square of the data's size.**
   - Input: pack `log_lines(5120)` from bench/samples.stet with the code from `build`, and call `unpack_into` with `threads` of 1,000,000 or `Int.max_value()`, on four cores.
   - Right answer: the data in a few seconds, since even one thread takes under 3. NOTES.md calls `threads` an upper limit, and README.md gives memory as the only cost of a million.
   - What it did: it gave the right bytes, in the seconds below. The ranges are over two or three runs.

   | Log lines | 1 GB | 2 GB | 4 GB | 5 GB |
   |-|-:|-:|-:|-:|
   | 4 threads | 0.2 | 0.3 to 0.4 | 0.6 to 0.9 | 0.8 to 1.1 |
   | A million or more | 1.1 to 2.3 | 5 to 13 | 26 to 75 | 40 to 94 |

### For the owner to decide
These look deliberate, but could hurt a user.
- The old format has no checksum. Take "abracadabra" in that format, which ends in 4e ac 9c. With 98 as its last byte, it unpacks as "abracadabda" and succeeds. With 4f for 4e, `unpack_into` fails after it has written "abrdcbbra". Neither call tells the caller that the data had no checksum.
- Unpacking in parts gives wrong bytes before it fails. With one bit flipped, "abcbca" came out as "accbca", and only `finish` said so.
- `decode_into` writes over memory that's too short, where `unpack_into` leaves it alone. Five dots became "abcbc" before `NoRoom`.
- `threads` isn't cut down to the cores, so in bug 3 the call also took 9.2 GB more memory, against 35 MB on four threads.
- `threads` of 0 panics in the caller, as `cores.count() - 1` would on a machine with one core.

### Tried, with no fault
- 40,000 packed files in both formats, most of them damaged, against a reader written separately in Python. Each went through `unpack`, `unpack_into` with memory of around the right size, and `Unpacking` in parts of 1 and 2,500 bytes.
- 2,500 new cases of test/varied.stet, and 60 more under valgrind, which has no AVX-512.
- 18 kinds of data at 256 MB on 1, 4 and 64 threads, among them runs, base64, DNA and nearly even bytes. Also empty data, one byte, and 3,000 small builds.
- 400 mixes of runs and noise, to see whether the chosen code has clearly more pieces read again than the canonical one. It never did, and had clearly fewer in 29.
- Six callers at once, a task past its deadline, a task stopped in the middle of a call, a copy of a `Packing` taken midway, and `finish` after every part.
- README.md's file example on an empty file, a packed file, a file that's cut short, and files whose first 16 MB are unlike the rest.

## 2027-01-09, a second review, of 3ff1e0b
There are two more bugs, and both show in README.md's file example. The code hasn't changed since the review above, so its three weren't tried again. No call of the package returned wrong bytes or a wrong verdict.

### Bugs, worst first
1. **README.md's `pack_file` packs nothing of a file that gives its size as 0, and succeeds.** This is the example that users will copy, and not the package's own code.
   - Input: `pack_file("/proc/cpuinfo", "p")`, and then `unpack_file("p", "u")`. That file had 5,652 bytes. It's the same for /proc/meminfo and /proc/version.
   - Right answer: u has those bytes, by rule 1 of NOTES.md, or else packing fails, as it does for a pipe. The demo reads all 5,652.
   - What it did: both calls succeeded, and u was empty.
2. **A file that begins with text and goes on in binary unpacks about 30 times slower, and packs to twice its size.** The review above tried such files, and saw no fault.
   - Input: `log_lines(16)` from bench/samples.stet and then 2 GB of random bytes, as in an archive of a log and some videos. Give that to `pack_file`, and then to `unpack_file` with /dev/null as the output.
   - Right answer: the data in a few seconds, as with the same bytes in the other order. The example makes its code so that "a later part may have any byte". README.md's slowest figure for large parts is 0.79 s for 1 GB on one thread, and it warns of nothing like this.
   - What it did: it gave the right bytes, in the times below, with no warning.

   | Input | Size | Packed | Unpacking on four cores | On one core |
   |-|-:|-:|-:|-:|
   | Log lines, then random bytes | 2,164 MB | 4,220 MB | 26 to 27 s | 79 s |
   | The same, in the other order | 2,164 MB | 2,164 MB | 0.8 s | 5 s, with saving |
   | 17 MB of C headers, then shared libraries | 851 MB | 1,353 MB | 7.3 s | |
   | The same, in the other order | 851 MB | 691 MB | 0.6 s | |

   The time is the package's own. With the first row's code, whose longest words have 19 bits, `decode` took 5.4 s for 128 MB of random bytes on one thread. The coder in test/plain.stet, which goes one bit at a time, took 9.2 s.

### For the owner to decide
- A `pack_file` that fails destroys the packed file that was there before, where `unpack_file` keeps the old one. With a pipe as its input, it failed and left 1,047 bytes of a good 334,381. It's the same when a write fails midway.
- `pack_file` succeeds if its input is cut short while it runs. A log of 1 GB that was emptied midway, as by logrotate, unpacked to its first 64 MB with a good checksum.
- `pack_file` turns a file that only its owner can read (mode 600) into one that anyone can (644).
- A program that says `must not panic` can't be released if it calls `unpack`. Stet won't take the recursion at coder/table.stet:99, though README.md says that it's four calls deep.
- A caller's `export fn` can't fail with `Damaged` or `MissingWord`, since they're in private modules. To reach Python, it has to turn them into a failure of its own.
- `build` can take nearly a second on a tiny input, which adds up over many files. The worst of 150 inputs made of a few runs was 0.9 s for 8 KB. README.md says half a second for data in long runs.

### Tried, with no fault
- Another coder's streams: zlib's Huffman tables and bits for 200 real files, each repeated 60 times. They decode rightly whole and in parts, and `encode` gives zlib's very bits.
- New cases of test/varied.stet in other builds: 300 as Wasm, 40 as JavaScript, 1,000 with `--no-avx512` and 300 with `--min`. Builds for ARM, Windows and the Mac weren't tried, since their runtimes aren't installed here.
- A caller in Python with six threads at once. `Code.of`, `build`, `pack` and `unpack` in constants, at build time. A code that's saved as JSON and read back, whole and damaged.
- 17 kinds of data at 128 MB, among them hex, floats, UTF-16, counters, sorted bytes and a disk that's mostly zeros.
- 8,000 rounds of eight calls that fail, which took 45 MB against 43 MB for 2,000. `unpack` stopped by limits on memory and on processor time, and then called again.
- `build` gives the same code on 1, 3 and 4 cores. Parts of 1 byte to 512 KB, for 32 MB of log lines.
- The demo on an empty file, a folder, a pipe and names that aren't UTF-8. `stet release` of the package itself passes.
