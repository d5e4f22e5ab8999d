// Compares the package with a plain coder on many made-up codes and streams. The proofs are about
// the source, so this is what checks the built program, with its real threads and vectors.
//
// To try other cases, give it the first seed and how many to try.

import anywhere { Code, Decoding, Packing, Stream, Unpacking, Word }
import parallel
import random
import ./plain { any_words, read_plainly, write_plainly }

const usual_seed_count = 400
const untouched: u8 = 0xEE

// Makes data that's anything from even to nearly all one symbol, and may have long runs. Some is
// large enough for several blocks of encoding, or several rounds of decoding.
fn any_data(words: [Word], edit rng: random.Rng) -> List<u8> {
  size = rng.below(if rng.chance(0.05) { 10_000_000 } else { 800_000 })
  shortest = [0.0, 0.5, 0.9, 0.995][rng.below(4)]
  repeating = [0.0, 0.0, 0.0, 0.9999][rng.below(4)]
  choices = rng.between(1, words.size)
  var symbol = words[0].symbol
  List.filled_by(size, _ => {
    if not rng.chance(repeating) {
      among = if rng.chance(shortest) { 1 } else if rng.chance(0.98) { choices } else { words.size }
      symbol = words[rng.below(among)].symbol
    }

    symbol
  })
}

// Spoils a few bytes here and there, or a long stretch of them.
fn damage(edit bytes: [u8], edit rng: random.Rng) {
  if bytes.is_empty() { return }
  for _ in 0..rng.between(1, 3) {
    for edit byte in bytes[rng.below(bytes.size)..].first_items(1 << rng.below(16)) {
      byte = u8.wrap(rng.next())
    }
  }
}

type Outcome = whole(Size) | no_word(Size) | no_room(Size)

// Returns whether decoding into an output of this size does just what the plain reading says.
fn decodes_as(
  symbols: [u8],
  end: Size,
  code: Code,
  stream: Stream,
  room: Size,
  threads: anywhere.Threads,
) -> Bool {
  var output = List.filled(room, untouched)
  outcome = Outcome.whole(
    anywhere.decode_into(code, stream, edit output, threads).symbol_count
  ) catch e {
    match e {
      anywhere.NoWord(stuck) => Outcome.no_word(stuck.at)
      anywhere.NoRoom(short) => :no_room(short.needed)
    }
  }

  written = output.common_prefix(symbols).size
  is_right = if end < stream.bit_count {
    outcome == :no_word(end)
  } else if room < symbols.size {
    outcome == :no_room(symbols.size)
  } else {
    outcome == :whole(symbols.size) and written == symbols.size
  }

  is_right and output[written..].all(byte => byte == untouched)
}

// Returns whether unpacking into memory with a few bytes to spare changes just its front.
fn unpacks_into_as(data: [u8], packed: [u8], threads: anywhere.Threads) -> Bool {
  spare = [untouched; 9]
  var memory = List.filled(data.size + spare.size, untouched)
  anywhere.unpack_into(packed, edit memory, threads) == data.size and memory == data + spare
}

// Cuts bytes into parts, from empty ones to some of megabytes.
fn any_parts(bytes: [u8], edit rng: random.Rng) -> List<[u8]> {
  var parts = List<[u8]>(), rest = bytes
  while not rest.is_empty() {
    part = rest.first_items(rng.below(1 << rng.below(24)))
    parts.push(part)
    rest = rest[part.size..]
  }

  parts
}

// Returns whether packing and unpacking in parts give what the calls on the whole do.
fn packs_in_parts_as(packed: [u8], code: Code, data: [u8], edit rng: random.Rng) -> Bool {
  var packing = Packing.new(code), stream = List<u8>()
  for part in any_parts(data, edit rng) { stream.extend(packing.add(part)) }
  end = packing.finish()
  var unpacking = Unpacking.new(rng.between(1, 8)), symbols = List<u8>()
  for part in any_parts(packed, edit rng) { symbols.extend(unpacking.add(part)) }
  concat([end.header, stream, end.rest]) == packed
    and unpacking.finish() == data.size
    and symbols == data
}

// Returns whether decoding in parts does just what the plain reading says.
fn decodes_in_parts_as(
  symbols: [u8],
  end: Size,
  code: Code,
  stream: Stream,
  edit rng: random.Rng,
) -> Bool {
  var decoding = Decoding.new(code, stream.bit_count, rng.between(1, 8)), given = List<u8>()
  for part in any_parts(stream.bytes, edit rng) { given.extend(decoding.add(part)) }
  outcome = Outcome.whole(decoding.finish()) catch anywhere.NoWord(stuck) { :no_word(stuck.at) }
  given == symbols
    and outcome == if end < stream.bit_count { :no_word(end) } else { :whole(symbols.size) }
}

// Returns whether the case's damage stopped the reading.
fn check(seed: Int) -> Bool {
  var rng = random.new(seed)
  words = any_words(edit rng)
  code = Code.of(words)
  data = any_data(words, edit rng)
  var (bytes, bit_count) = write_plainly(words, data)
  encoded = anywhere.encode(code, data)
  if encoded.bytes != bytes or encoded.bit_count != bit_count {
    panic("case {seed} encodes wrongly")
  }

  // Several callers share one code and one stream.
  packed = anywhere.pack(code, data)
  if parallel.map([1, 2, 4], threads => anywhere.unpack(packed, threads) != data).has(true) {
    panic("case {seed} unpacks wrongly")
  }

  if parallel.map([1, 2, 4], threads => unpacks_into_as(data, packed, threads)).has(false) {
    panic("case {seed} unpacks wrongly into a given memory")
  }

  if rng.chance(0.5) { damage(edit bytes, edit rng) }
  if rng.chance(0.2) { bit_count = max(0, bit_count - rng.below(100)) }
  stream = Stream { bytes, bit_count }
  (symbols, end) = read_plainly(words, stream)
  for threads in [1, 4, rng.between(2, 40)] {
    room = if rng.chance(0.2) { rng.below(symbols.size + 1) } else { symbols.size + rng.below(99) }
    if not decodes_as(symbols, end, code, stream, room, threads) {
      panic("case {seed} decodes wrongly on {threads} threads")
    }
  }

  if not packs_in_parts_as(packed, code, data, edit rng) {
    panic("case {seed} packs or unpacks wrongly in parts")
  }

  if not decodes_in_parts_as(symbols, end, code, stream, edit rng) {
    panic("case {seed} decodes wrongly in parts")
  }

  end < bit_count
}

fn main() {
  numbers = Env.args().map(arg => arg.to_int() else panic("usage: varied [FIRST_SEED [COUNT]]"))
  first = numbers.first() else 0
  count = numbers.get(1) else usual_seed_count
  var stopped = 0
  for seed in first..first + count { stopped += Int(check(seed)) }
  Console.print("{count} cases agree, of which {stopped} are damaged and stop early")
}
