// What made-up codes are built from, both for the scripts here and for the tests in coder/.

import anywhere { Word }
import random

// A word that has no symbol yet, as its bits and their length.
pub type Leaf = (u64, Int)

// Makes a code with no gaps by splitting words at random. It may be bushy or deep. With
// `favors_streaks`, half of the codes keep their first word of one bit.
pub fn split_leaves(edit rng: random.Rng, favors_streaks: Bool = false) -> List<Leaf> {
  var leaves: List<Leaf> = [(0, 1), (1, 1)]
  deepening = [0.0, 0.5, 0.97][rng.below(3)]
  kept = if favors_streaks { rng.below(2) } else { 0 }
  for _ in 0..rng.below([4, 20, 255][rng.below(3)]) {
    i = if rng.chance(deepening) { leaves.size - 1 } else { rng.between(kept, leaves.size - 1) }
    (bits, length) = leaves[i]
    if length == 56 { continue }
    side = rng.next() & 1
    leaves[i] = (2 * bits + side, length + 1)
    leaves.push((2 * bits + 1 - side, length + 1))
  }

  leaves
}

pub fn uniform_leaves(length: Int) -> List<Leaf> {
  List.filled_by(1 << length, i => (u64(i), length))
}

pub fn with_any_symbols(leaves: [Leaf], edit rng: random.Rng) -> List<Word> {
  var symbols = List.filled_by(256, i => u8(i))
  rng.shuffle(edit symbols)
  List.filled_by(leaves.size, i => {
    Word { symbol: symbols[i], bits: leaves[i].0, length: leaves[i].1 }
  })
}
