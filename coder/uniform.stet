// Decodes a code whose words are all the runs of bits of one length, as for base64 or for data that
// doesn't compress. Every multiple of that length is a true boundary, and tells how many symbols
// come before it, so there's nothing to guess, and each thread writes straight to the output.

part proofs/uniform

import cpu/simd
import cpu/simd512
import ./bits { byte_in, load_shows, shift_shows_rest, shows_alike }
import ./byte_map { ByteMap }
import ./code { Code, aligned_begins, only_one_begins, window_has_word, word_is_found }
import ./batch { Batch, Task }
import ./outcome { NoWord, Report }
import ./plan { UsedThreads }
import ./reading { position_after, read_from, reads_rest }
import ./stream { Stream }

type Width = Int where 1 <= it <= 8

pub type Uniform { pub readonly length: Width, symbols: ByteMap }

// Whether the code's words are just the runs of `length` bits, with these symbols.
pub spec fn Uniform.is_for(self, code: Code) -> Bool {
  opaque
  has_every_word(code, @length) and every word in code.words {
    word.length == @length and @symbols.get(u8.wrap(word.bits)) == word.symbol
  }
}

// The symbol for the run of bits that comes after `number` others, counting from bit `from`.
pub spec fn Uniform.symbol_at(self, stream: Stream, from: Int, number: Int) -> u8 {
  opaque
  @symbols.get(bits_at(stream, from + number * @length, @length))
}

// Returns none if it isn't such a code.
pub fn Uniform.of(code: Code) -> Uniform? {
  claim if result is some(uniform) { uniform.is_for(code) }
  claim never panics

  length = try Width.of(code.shortest_length())
  if code.words.count(word => word.length == length) != 1 << length { return none }
  var symbols = [u8(0); 256]
  proof count_covers_all(code, length)
  for done, word in code.words {
    invariant every earlier in code.words[..done] {
      symbols[u8.wrap(earlier.bits)] == earlier.symbol
    }

    symbols[Int(word.bits)] = word.symbol
  }

  Uniform { length, symbols: ByteMap.of(bits => symbols[bits]) }
}

// A reading of all the whole words from bit `from` on, which are one batch.
pub type UniformRun {
  uniform: Uniform,
  stream: Stream,
  from: Size,
  threads: UsedThreads,
  pub readonly report: Report,
  pub readonly is_done: Bool = false,
  code: ProofOnly<Code>,
  limit: ProofOnly<Size>,
}
  claim @uniform.is_for(@code) and @from <= @stream.bit_count
  claim @limit <= @from + @report.symbol_count * @uniform.length
  claim @report.symbol_count == (@stream.bit_count - @from) / @uniform.length

pub spec fn UniformRun.task(self) -> Task {
  Task { code: @code, stream: @stream, from: @from, limit: @limit }
}

pub spec fn UniformRun.passed(self) -> Int {
  if @is_done { @report.symbol_count } else { 0 }
}

// Fails if the whole words end before bit `limit`.
pub fn UniformRun.new(
  uniform: Uniform,
  stream: Stream,
  from: Size,
  limit: Size,
  threads: UsedThreads,
  code: ProofOnly<Code>,
) -> UniformRun fails NoWord {
  spec task = Task { code, stream, from, limit }

  proved require uniform.is_for(code), from <= limit <= stream.bit_count

  claim if succeeds { identical(result.task(), task) and not result.is_done }
  claim if fails NoWord(stuck) { task.is_damaged_at(stuck.at) }

  proof reads_uniform(uniform, code, stream, from)
  symbol_count = (stream.bit_count - from) / uniform.length
  end = from + symbol_count * uniform.length
  if end < limit { fail NoWord { at: end } }
  UniformRun {
    uniform,
    stream,
    from,
    threads,
    report: Report { symbol_count },
    code,
    limit: proof_only(limit),
  }
}

pub fn UniformRun.next_batch(self) -> Batch? {
  claim @task().is_next(@passed(), result) and (result is none) == @is_done
  claim @report.symbol_count == (result?.end else @passed())

  proof reads_uniform(@uniform, @code, @stream, @from)
  if @is_done { return none }
  count = @report.symbol_count
  boundary = @from + count * @uniform.length
  proof {
    steps_evenly(@uniform, @code, @stream, @from, count)
    reads_rest(@code, @stream, @from, count, boundary)
  }

  Batch { end: count, boundary, likely_count: count }
}

// Writes nothing unless `place` is just the size for the batch.
pub fn UniformRun.write(edit self, edit place: [u8]) {
  claim identical(self, UniformRun { ..old self, report: @report, is_done: true })
  claim place
    == if place.size == @report.symbol_count {
      read_from(@code, @stream, @from).symbols
    } else {
      old place
    }

  @is_done = true
  if place.size != @report.symbol_count { return }
  proof reads_uniform(@uniform, @code, @stream, @from)
  @report.joined = @uniform.decode(@stream, @from, edit place, @threads)
}

// Fills `output` with the symbols from bit `from` on. Returns how many pieces that took, of which
// each thread has one.
fn Uniform.decode(
  self,
  stream: Stream,
  from: Size,
  edit output: [u8],
  threads: UsedThreads,
) -> Size {
  proved require from + output.size * @length <= stream.bit_count
  claim every i, symbol in output { symbol == @symbol_at(stream, from, i) }
  claim never panics
  claim terminates

  // Vectors have to start at a whole byte, as every eighth word of a stream does.
  var lead: Size = 0
  while lead < output.size and (from + lead * @length) % 8 != 0 {
    output[lead] = @read_one(stream, from, lead)
    lead += 1
  }

  edit rest = output[lead..]
  piece_size = max(1, rest.size.ceil_div(threads)).round_up(8)
  rest.parallel_chunks(piece_size, (first, edit piece) => {
    @read(stream, from, lead + first, edit piece)
  })

  rest.size.ceil_div(piece_size)
}

inline fn Uniform.read_one(self, stream: Stream, from: Size, number: Size) -> u8 {
  require from + number * @length <= stream.bit_count
  claim result == @symbol_at(stream, from, number)

  @symbols.get(u8(stream.window(from + number * @length) >> (64 - @length)))
}

// Eight words take a whole number of bytes, and a batch is this many of those groups.
const groups_per_batch = 32
const batch_size = 8 * groups_per_batch

// Fills `output` with the symbols from number `first` on, counting from bit `from`.
simd fn Uniform.read(self, stream: Stream, from: Size, first: Size, edit output: [u8]) {
  require (from + first * @length) % 8 == 0,
    from + (first + output.size) * @length <= stream.bit_count
  claim output.size == old output.size
    and every i, symbol in output { symbol == @symbol_at(stream, from, first + i) }
  claim never panics
  claim terminates

  simd.enable_gathers()
  simd512.enable()
  length = @length
  symbols = @symbols
  four_mask = (u64(1) << (4 * length)) - 1
  two_mask = ((u64(1) << (2 * length)) - 1) * 0x1_0000_0001
  one_mask = ((u64(1) << length) - 1) * 0x1_0001_0001_0001
  var offsets = [0; groups_per_batch]
  for k in 0..groups_per_batch { offsets[k] = k * length }
  var done: Size = 0, words = [u8(0); batch_size]

  while done + batch_size <= output.size {
    invariant done % 8 == 0
      and done <= output.size
      and every i in 0..done { output[i] == @symbol_at(stream, from, first + i) }

    // Each group's load takes eight bytes, however few it has.
    start = (from + first * length) / 8 + done / 8 * length
    bytes = stream.bytes.slice(start, start + batch_size) else break
    var groups = [u64(0); groups_per_batch]
    for k in 0..groups_per_batch { groups[k] = bytes.load_be64(offsets[k]) }
    spec loaded = groups
    for k in 0..groups_per_batch { groups[k] = groups[k] >> (64 - 8 * length) }

    // These give each word a byte, with the first in the lowest.
    for k in 0..groups_per_batch { groups[k] = halved(groups[k], 4 * length, four_mask, 32) }
    for k in 0..groups_per_batch { groups[k] = halved(groups[k], 2 * length, two_mask, 16) }
    for k in 0..groups_per_batch { groups[k] = halved(groups[k], length, one_mask, 8) }
    prove every k in 0..groups_per_batch { groups[k] == spread(loaded[k], length) }

    for k in 0..groups_per_batch {
      invariant every i in 0..8 * k { words[i] == byte_in(groups[i / 8], i % 8) }

      words.store_le64(8 * k, groups[k])
    }

    prove every i in 0..batch_size {
      symbols.get(words[i]) == @symbol_at(stream, from, first + done + i)
    } by {
      group_has_symbol(
        self,
        stream,
        from,
        first + done + i / 8 * 8,
        start + i / 8 * length,
        loaded[i / 8],
        i % 8,
      )
    }

    edit batch = output[done..done + batch_size]
    for i in 0..batch_size { batch[i] = symbols.get(words[i]) }
    done += batch_size
  }

  for i in done..output.size { output[i] = @read_one(stream, from, first + i) }
}

// `mask` has the lower halves of some fields, which have `bits` bits each. Moves each upper half
// down to there, and each lower half up by `gap`.
inline fn halved(fields: u64, bits: Int, mask: u64, gap: Int) -> u64 {
  ((fields >> bits) & mask) | ((fields & mask) <<% gap)
}

// A plain reading finds a symbol for each whole run of bits, and stops after the last.
proof fn reads_uniform(uniform: Uniform, code: Code, stream: Stream, from: Size) {
  spec plain = read_from(code, stream, from)
  spec count = (stream.bit_count - from) / uniform.length

  require uniform.is_for(code), from <= stream.bit_count

  claim plain.symbols.size == count and plain.end == from + count * uniform.length
  claim every i, symbol in plain.symbols { symbol == uniform.symbol_at(stream, from, i) }

  steps_evenly(uniform, code, stream, from, count)
  reads_rest(code, stream, from, count, from + count * uniform.length)
  prove every i in 0..count { plain.symbols[i] == uniform.symbol_at(stream, from, i) } by {
    finds_word(uniform, code, stream, from, i)
    reads_rest(code, stream, from, i, from + i * uniform.length)
  }
}
