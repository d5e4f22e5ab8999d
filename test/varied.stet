// Compares the package with a plain coder on many made-up codes and streams. The proofs are about
// the source, so this is what checks the built program, with its real threads and vectors.
//
// To try other cases, give it the first seed and how many to try.

import anywhere { Code, Stream, Word }
import parallel
import random

const usual_seed_count = 400
const untouched: u8 = 0xEE

// Makes a code by splitting words at random. It may be bushy or deep, and may have gaps.
fn split_words(edit rng: random.Rng) -> List<(u64, Int)> {
  var leaves: List<(u64, Int)> = [(0, 1), (1, 1)]
  deepening = [0.0, 0.5, 0.97][rng.below(3)]

  // If the first word is never split, it can have streaks.
  kept = rng.below(2)
  for _ in 0..rng.below([4, 20, 255][rng.below(3)]) {
    i = if rng.chance(deepening) { leaves.size - 1 } else { rng.between(kept, leaves.size - 1) }
    (bits, length) = leaves[i]
    if length == 56 { continue }
    side = rng.next() & 1
    leaves[i] = (2 * bits + side, length + 1)
    leaves.push((2 * bits + 1 - side, length + 1))
  }

  if rng.chance(0.4) { leaves.swap_remove(rng.between(1, leaves.size - 1)) }
  leaves
}

// Returns a code's words, shortest first.
fn any_words(edit rng: random.Rng) -> List<Word> {
  width = rng.between(1, 8)
  leaves = if rng.chance(0.15) {
    List.filled_by(1 << width, i => (u64(i), width))
  } else {
    split_words(edit rng)
  }

  var symbols = List.filled_by(256, i => u8(i))
  rng.shuffle(edit symbols)
  flip = if rng.chance(0.5) { u64.max_value() } else { 0 }
  words = List.filled_by(leaves.size, i => {
    (bits, length) = leaves[i]
    Word { symbol: symbols[i], bits: bits ^ (flip >> (64 - length)), length }
  })

  words.sorted_by(word => word.length)
}

// Makes data that's anything from even to nearly all one symbol, and may have long runs. Some is
// large enough for several blocks of encoding, or several rounds of decoding.
fn any_data(words: [Word], edit rng: random.Rng) -> List<u8> {
  size = rng.below(if rng.chance(0.05) { 10_000_000 } else { 800_000 })
  shortest = [0.0, 0.5, 0.9, 0.995][rng.below(4)]
  repeating = [0.0, 0.0, 0.0, 0.9999][rng.below(4)]
  choices = rng.between(1, words.size)
  var symbol = words[0].symbol
  List.filled_by(size, _ => {
    if not rng.chance(repeating) {
      among = if rng.chance(shortest) { 1 } else if rng.chance(0.98) { choices } else { words.size }
      symbol = words[rng.below(among)].symbol
    }

    symbol
  })
}

// Writes one bit at a time, and returns the bytes and how many bits they have.
fn write_plainly(words: [Word], data: [u8]) -> (List<u8>, Size) {
  var by_symbol = [words[0]; 256]
  for word in words { by_symbol[word.symbol] = word }
  var bytes = List<u8>(), at: Size = 0
  for symbol in data {
    word = by_symbol[symbol]
    for i in reverse 0..word.length {
      if at % 8 == 0 { bytes.push(0) }
      bytes[at / 8] |= u8((word.bits >> i) & 1) << (7 - at % 8)
      at += 1
    }
  }

  (bytes, at)
}

// A node of a code's tree. The root is node 0, so a branch of 0 leads nowhere.
type Node { branches: [Size; 2] = [0, 0], symbol: u8? = none }

fn tree_of(words: [Word]) -> List<Node> {
  var tree = [Node {}].list()
  for word in words {
    var node: Size = 0
    for i in reverse 0..word.length {
      bit = Int((word.bits >> i) & 1)
      if tree[node].branches[bit] == 0 {
        tree[node].branches[bit] = tree.size
        tree.push(Node {})
      }

      node = tree[node].branches[bit]
    }

    tree[node].symbol = word.symbol
  }

  tree
}

// Reads one bit at a time, and returns the symbols and the bit where the last whole word ends.
fn read_plainly(words: [Word], stream: Stream) -> (List<u8>, Size) {
  tree = tree_of(words)
  var symbols = List<u8>(), end: Size = 0, node: Size = 0
  for at in 0..stream.bit_count {
    node = tree[node].branches[(stream.bytes[at / 8] >> (7 - at % 8)) & 1]
    if node == 0 { break }
    if tree[node].symbol is some(symbol) {
      symbols.push(symbol)
      (end, node) = (at + 1, 0)
    }
  }

  (symbols, end)
}

// Spoils a few bytes here and there, or a long stretch of them.
fn damage(edit bytes: [u8], edit rng: random.Rng) {
  if bytes.is_empty() { return }
  for _ in 0..rng.between(1, 3) {
    for edit byte in bytes[rng.below(bytes.size)..].first_items(1 << rng.below(16)) {
      byte = u8.wrap(rng.next())
    }
  }
}

type Outcome = whole(Size) | no_word(Size) | no_room(Size)

// Returns whether decoding into an output of this size does just what the plain reading says.
fn decodes_as(
  symbols: [u8],
  end: Size,
  code: Code,
  stream: Stream,
  room: Size,
  threads: anywhere.Threads,
) -> Bool {
  var output = List.filled(room, untouched)
  outcome = Outcome.whole(
    anywhere.decode_into(code, stream, edit output, threads).symbol_count
  ) catch e {
    match e {
      anywhere.NoWord(stuck) => Outcome.no_word(stuck.at)
      anywhere.NoRoom(short) => :no_room(short.needed)
    }
  }

  written = output.common_prefix(symbols).size
  is_right = if end < stream.bit_count {
    outcome == :no_word(end)
  } else if room < symbols.size {
    outcome == :no_room(symbols.size)
  } else {
    outcome == :whole(symbols.size) and written == symbols.size
  }

  is_right and output[written..].all(byte => byte == untouched)
}

// Returns whether the case's damage stopped the reading.
fn check(seed: Int) -> Bool {
  var rng = random.new(seed)
  words = any_words(edit rng)
  code = Code.of(words)
  data = any_data(words, edit rng)
  var (bytes, bit_count) = write_plainly(words, data)
  encoded = anywhere.encode(code, data)
  if encoded.bytes != bytes or encoded.bit_count != bit_count {
    panic("case {seed} encodes wrongly")
  }

  // Several callers share one code and one stream.
  packed = anywhere.pack(code, data)
  if parallel.map([1, 2, 4], threads => anywhere.unpack(packed, threads) != data).has(true) {
    panic("case {seed} unpacks wrongly")
  }

  if rng.chance(0.5) { damage(edit bytes, edit rng) }
  if rng.chance(0.2) { bit_count = max(0, bit_count - rng.below(100)) }
  stream = Stream { bytes, bit_count }
  (symbols, end) = read_plainly(words, stream)
  for threads in [1, 4, rng.between(2, 40)] {
    room = if rng.chance(0.2) { rng.below(symbols.size + 1) } else { symbols.size + rng.below(99) }
    if not decodes_as(symbols, end, code, stream, room, threads) {
      panic("case {seed} decodes wrongly on {threads} threads")
    }
  }

  end < bit_count
}

fn main() {
  numbers = Env.args().map(arg => arg.to_int() else panic("usage: varied [FIRST_SEED [COUNT]]"))
  first = numbers.first() else 0
  count = numbers.get(1) else usual_seed_count
  var stopped = 0
  for seed in first..first + count { stopped += Int(check(seed)) }
  Console.print("{count} cases agree, of which {stopped} are damaged and stop early")
}
