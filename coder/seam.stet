// Finds where a guess falls into step with the true reading.

import ./code { Code }
import ./reading { moves_on, position_after, reads, reads_a_word, symbol_after }
import ./stream { Stream }

// Where two readings first share a boundary, which is at bit `at`. From there on they're the same.
// The reading from bit `from` gets there by the symbols in `bridge`, and the guess gets there by
// its first `skipped` symbols, which have to be thrown away.
pub data Seam { from: Size, at: Size, bridge: List<u8>, skipped: Size }

// Whether both readings really have a boundary at the seam, and its bridge has nothing of the
// guess's. None of the words that it skips starts at `limit` or later.
pub spec fn Seam.is_true(self, code: Code, stream: Stream, guess_start: Int, limit: Int) -> Bool {
  opaque
  reads(code, stream, @from, @bridge, @at)
    and position_after(code, stream, guess_start, @skipped) == @at
    and (@skipped == 0
      or (position_after(code, stream, guess_start, @skipped - 1) is some(last) and last < limit))
}

// The boundary that one reading has after `count` words, if another has it after `other_count`.
spec fn meeting(
  code: Code,
  stream: Stream,
  from: Int,
  count: Int,
  other: Int,
  other_count: Int,
) -> Int? {
  at = try position_after(code, stream, from, count)
  if position_after(code, stream, other, other_count) == at { at } else { none }
}

// Follows the reading from bit `from` and the one from `guess_start`, always moving the one that's
// behind. It gives up if either gets stuck, or would have to read a word that starts at `limit` or
// later.
pub fn find(code: Code, stream: Stream, from: Size, guess_start: Size, limit: Size) -> Seam? {
  claim if result is some(seam) {
    seam.from == from and seam.is_true(code, stream, guess_start, limit)
  }

  // If the readings meet by the limit, it finds the first place where they do.
  claim every a: Size {
    every b: Size {
      if meeting(code, stream, from, a, guess_start, b) is some(shared) and shared <= limit {
        result is some(seam) and seam.at <= shared
      }
    }
  }

  var at = from, bridge = List<u8>()
  var guess_at = guess_start, skipped: Size = 0
  loop {
    // Each of the two is where a plain reading would be, and neither has passed a shared boundary.
    invariant position_after(code, stream, from, bridge.size) == at
      and position_after(code, stream, guess_start, skipped) == guess_at
    invariant every a: Size {
      every b: Size {
        if meeting(code, stream, from, a, guess_start, b) is not none {
          bridge.size <= a and skipped <= b
        }
      }
    }

    proof {
      reads_a_word(code, stream, from, bridge.size)
      is_behind(code, stream, from, bridge.size, at)
      is_behind(code, stream, guess_start, skipped, guess_at)
    }

    if at == guess_at { return Seam { from, at, bridge, skipped } }
    if min(at, guess_at) >= limit { return none }
    if at < guess_at {
      word = try code.match_at(stream, at)
      bridge.push(word.symbol)
      at += word.length
    } else {
      word = try code.match_at(stream, guess_at)
      skipped += 1
      guess_at += word.length
    }
  }
}

// A reading only has later boundaries if there's a word where it is now.
proof fn is_behind(code: Code, stream: Stream, from: Int, count: Size, at: Int) {
  require position_after(code, stream, from, count) == at
  claim every more: Size {
    if more > count and position_after(code, stream, from, more) is some(later) {
      later > at and code.word_at(stream, at) is not none
    }
  } by {
    moves_on(code, stream, from, count + 1, more)
  }
}
