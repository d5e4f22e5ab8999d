// Made-up codes, and a coder that goes one bit at a time, for the scripts here to share.

import anywhere { Stream, Word }
import random

// Makes a code by splitting words at random. It may be bushy or deep, and may have gaps.
fn split_words(edit rng: random.Rng) -> List<(u64, Int)> {
  var leaves: List<(u64, Int)> = [(0, 1), (1, 1)]
  deepening = [0.0, 0.5, 0.97][rng.below(3)]

  // If the first word is never split, it can have streaks.
  kept = rng.below(2)
  for _ in 0..rng.below([4, 20, 255][rng.below(3)]) {
    i = if rng.chance(deepening) { leaves.size - 1 } else { rng.between(kept, leaves.size - 1) }
    (bits, length) = leaves[i]
    if length == 56 { continue }
    side = rng.next() & 1
    leaves[i] = (2 * bits + side, length + 1)
    leaves.push((2 * bits + 1 - side, length + 1))
  }

  if rng.chance(0.4) { leaves.swap_remove(rng.between(1, leaves.size - 1)) }
  leaves
}

// Returns a code's words, shortest first.
pub fn any_words(edit rng: random.Rng) -> List<Word> {
  width = rng.between(1, 8)
  leaves = if rng.chance(0.15) {
    List.filled_by(1 << width, i => (u64(i), width))
  } else {
    split_words(edit rng)
  }

  var symbols = List.filled_by(256, i => u8(i))
  rng.shuffle(edit symbols)
  flip = if rng.chance(0.5) { u64.max_value() } else { 0 }
  words = List.filled_by(leaves.size, i => {
    (bits, length) = leaves[i]
    Word { symbol: symbols[i], bits: bits ^ (flip >> (64 - length)), length }
  })

  words.sorted_by(word => word.length)
}

// Writes one bit at a time, and returns the bytes and how many bits they have.
pub fn write_plainly(words: [Word], data: [u8]) -> (List<u8>, Size) {
  var by_symbol = [words[0]; 256]
  for word in words { by_symbol[word.symbol] = word }
  var bytes = List<u8>(), at: Size = 0
  for symbol in data {
    word = by_symbol[symbol]
    for i in reverse 0..word.length {
      if at % 8 == 0 { bytes.push(0) }
      bytes[at / 8] |= u8((word.bits >> i) & 1) << (7 - at % 8)
      at += 1
    }
  }

  (bytes, at)
}

// A node of a code's tree. The root is node 0, so a branch of 0 leads nowhere.
pub type Node { branches: [Size; 2] = [0, 0], symbol: u8? = none }

pub fn tree_of(words: [Word]) -> List<Node> {
  var tree = [Node {}].list()
  for word in words {
    var node: Size = 0
    for i in reverse 0..word.length {
      bit = Int((word.bits >> i) & 1)
      if tree[node].branches[bit] == 0 {
        tree[node].branches[bit] = tree.size
        tree.push(Node {})
      }

      node = tree[node].branches[bit]
    }

    tree[node].symbol = word.symbol
  }

  tree
}

// Reads one bit at a time, and returns the symbols and the bit where the last whole word ends.
pub fn read_plainly(words: [Word], stream: Stream) -> (List<u8>, Size) {
  tree = tree_of(words)
  var symbols = List<u8>(), end: Size = 0, node: Size = 0
  for at in 0..stream.bit_count {
    node = tree[node].branches[(stream.bytes[at / 8] >> (7 - at % 8)) & 1]
    if node == 0 { break }
    if tree[node].symbol is some(symbol) {
      symbols.push(symbol)
      (end, node) = (at + 1, 0)
    }
  }

  (symbols, end)
}

// Returns where the word that starts at bit `start` ends, or none if no whole word starts there.
pub fn word_end(tree: [Node], stream: Stream, start: Size) -> Size? {
  var node: Size = 0
  for at in start..stream.bit_count {
    node = tree[node].branches[(stream.bytes[at / 8] >> (7 - at % 8)) & 1]
    if node == 0 { break }
    if tree[node].symbol is not none { return at + 1 }
  }

  none
}
