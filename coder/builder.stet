// Searches among equally compact codes for one that falls back into step quickly.
//
// Two branches at the same depth of a code's tree can be swapped without changing the length of any
// word. The search tries a few such swaps on the best code so far, and keeps any that recovers
// sooner.

import parallel
import random
import ./code { Code, Word, compact_in_turn, is_equally_compact }
import ./recovery { Recovery, Sample }
import ./writing { are_equally_long, first_missing }

// How many codes are measured at once. It's fixed, so the choice doesn't depend on the machine.
const batch_size = 8

const max_swaps = 3

pub type Tries = Int where it >= 1

// The code that was chosen, and how it recovers. `tried` has the same measurement of every code
// that was considered, beginning with the one that the search started from.
pub data Choice { code: Code, recovery: Recovery, tried: List<Recovery> }

// Measures `tries` codes, of which `start` is the first.
pub fn choose(start: Code, data: [u8], tries: Tries) -> Choice {
  proved require first_missing(start, data) is none

  // Choosing never lengthens the coded data, whether it's this data or any other.
  claim is_equally_compact(result.code.words, start.words)

  // Nothing that was tried recovers sooner, and that includes the code that it started from.
  claim result.recovery == Sample.of(data).measure(result.code)
  claim result.tried.first() == Sample.of(data).measure(start)
  claim every other in result.tried { result.recovery.total_bits <= other.total_bits }

  // It only stops early for a code that's always in step.
  claim result.tried.size == tries
    or (result.tried.size < tries and result.recovery.total_bits == 0)

  sample = Sample.of(data)
  first = sample.measure(start)
  var best = Choice { code: start, recovery: first, tried: [first] }
  var rng = random.new(0)

  // Nothing can beat a code that's always in step.
  while best.tried.size < tries and best.recovery.total_bits > 0 {
    invariant best.recovery == sample.measure(best.code) and best.tried.size <= tries

    batch = List.filled_by(min(batch_size, tries - best.tried.size), _ => {
      vary(best.code, sample, edit rng)
    })

    prove every other in batch { is_equally_compact(other.words, start.words) } by {
      compact_in_turn(other.words, best.code.words, start.words)
    }

    prove every other in batch { first_missing(other, data) is none } by {
      are_equally_long(other, start, data)
    }

    spec earlier = best.tried.size

    // With `parallel.map`, a caller's release can't prove what `measure` requires.
    measured = parallel.filled_by(batch.size, i => sample.measure(batch[i]))
    for i, recovery in measured {
      invariant best.recovery == sample.measure(best.code) and best.tried.size == earlier + i

      best.tried.push(recovery)
      if recovery.total_bits < best.recovery.total_bits {
        best.code = batch[i]
        best.recovery = recovery
      }
    }
  }

  best
}

// Swaps a few pairs of branches. One of each pair leads to a symbol that's drawn from the sample,
// since common words matter most. The other is any of the rest, or data that's nearly all one
// symbol would have nothing to swap it with.
fn vary(code: Code, sample: Sample, edit rng: random.Rng) -> Code {
  claim is_equally_compact(result.words, code.words)

  var words = code.words
  for _ in 0..rng.between(1, max_swaps) {
    invariant words.size == code.words.size
    invariant every i, word in code.words {
      words[i].symbol == word.symbol and words[i].length == word.length
    }

    symbol = sample.symbols[rng.below(sample.symbols.size)]
    common = words.first_where(word => word.symbol == symbol) else panic("the sample was measured")
    depth = rng.between(1, common.length)
    branch = branch_of(common, depth)
    other = rng.choice(branches_at(words, depth).filter(each => each != branch)) else continue
    words = words.map(word => swap_branches(word, branch, other, depth))
  }

  Code.of(words) catch _ { panic("swapping branches leaves a prefix code") }
}

fn branches_at(words: [Word], depth: Int) -> List<u64> {
  require depth >= 1

  Set.of(words.filter(word => word.length >= depth).map(word => branch_of(word, depth))).keys()
}

// Returns a word's first `depth` bits.
fn branch_of(word: Word, depth: Int) -> u64 {
  require 1 <= depth <= word.length

  word.bits >> (word.length - depth)
}

// If the word is on branch `a`, moves it to the same place on branch `b`, and the other way round.
fn swap_branches(word: Word, a: u64, b: u64, depth: Int) -> Word {
  claim result.symbol == word.symbol and result.length == word.length

  if word.length < depth { return word }
  branch = branch_of(word, depth)
  if branch != a and branch != b { return word }
  Word { ..word, bits: word.bits ^ ((a ^ b) << (word.length - depth)) }
}
