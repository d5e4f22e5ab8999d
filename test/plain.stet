// Made-up codes, and a coder that goes one bit at a time, for the scripts here to share.

import anywhere { Stream, Word }
import random
import ./codes { split_leaves, uniform_leaves, with_any_symbols }

// Returns a code's words, shortest first. It may be uniform, or have a gap or streaks.
pub fn any_words(edit rng: random.Rng) -> List<Word> {
  var leaves = uniform_leaves(rng.between(1, 8))
  if not rng.chance(0.15) {
    leaves = split_leaves(edit rng, favors_streaks: true)
    if rng.chance(0.4) { leaves.swap_remove(rng.between(1, leaves.size - 1)) }
  }

  words = with_any_symbols(leaves, edit rng).sorted_by(word => word.length)
  flip = if rng.chance(0.5) { u64.max_value() } else { 0 }
  words.map(word => Word { ..word, bits: word.bits ^ (flip >> (64 - word.length)) })
}

// Writes one bit at a time, and returns the bytes and how many bits they have.
pub fn write_plainly(words: [Word], data: [u8]) -> (List<u8>, Size) {
  var by_symbol = [words[0]; 256]
  for word in words { by_symbol[word.symbol] = word }
  var bytes = List<u8>(), at: Size = 0
  for symbol in data {
    word = by_symbol[symbol]
    for i in reverse 0..word.length {
      if at % 8 == 0 { bytes.push(0) }
      bytes[at / 8] |= u8((word.bits >> i) & 1) << (7 - at % 8)
      at += 1
    }
  }

  (bytes, at)
}

// A node of a code's tree. The root is node 0, so a branch of 0 leads nowhere.
pub type Node { branches: [Size; 2] = [0, 0], symbol: u8? = none }

pub fn tree_of(words: [Word]) -> List<Node> {
  var tree = [Node {}].list()
  for word in words {
    var node: Size = 0
    for i in reverse 0..word.length {
      bit = Int((word.bits >> i) & 1)
      if tree[node].branches[bit] == 0 {
        tree[node].branches[bit] = tree.size
        tree.push(Node {})
      }

      node = tree[node].branches[bit]
    }

    tree[node].symbol = word.symbol
  }

  tree
}

// Reads one bit at a time, and returns the symbols and the bit where the last whole word ends.
pub fn read_plainly(words: [Word], stream: Stream) -> (List<u8>, Size) {
  tree = tree_of(words)
  var symbols = List<u8>(), end: Size = 0, node: Size = 0
  for at in 0..stream.bit_count {
    node = tree[node].branches[(stream.bytes[at / 8] >> (7 - at % 8)) & 1]
    if node == 0 { break }
    if tree[node].symbol is some(symbol) {
      symbols.push(symbol)
      (end, node) = (at + 1, 0)
    }
  }

  (symbols, end)
}

// Returns where the word that starts at bit `start` ends, or none if no whole word starts there.
pub fn word_end(tree: [Node], stream: Stream, start: Size) -> Size? {
  var node: Size = 0
  for at in start..stream.bit_count {
    node = tree[node].branches[(stream.bytes[at / 8] >> (7 - at % 8)) & 1]
    if node == 0 { break }
    if tree[node].symbol is not none { return at + 1 }
  }

  none
}
