// Finds where a guess falls into step with the true reading.

import ./code { Code }
import ./stream { Stream }

// Where two readings first share a boundary, which is at bit `at`. From there on they're the same.
// The reading from bit `from` gets there by the symbols in `bridge`, and the guess gets there by
// its first `skipped` symbols, which have to be thrown away.
pub data Seam { from: Size, at: Size, bridge: List<u8>, skipped: Size }

// Where a reading from bit `from` is after `count` words, or none if it gets stuck before that.
spec fn position_after(code: Code, stream: Stream, from: Size, count: Int) -> Size? {
  if count <= 0 { return from }
  at = try position_after(code, stream, from, count - 1)
  word = try code.match_at(stream, at)
  Size.of(at + word.length)
}

// The symbol that a reading from bit `from` finds after `count` others.
spec fn symbol_after(code: Code, stream: Stream, from: Size, count: Int) -> u8? {
  code.match_at(stream, try position_after(code, stream, from, count))?.symbol
}

// Follows the reading from bit `from` and the one from `guess_start`, always moving the one that's
// behind. It gives up if either gets stuck, or would have to read a word that starts at `limit` or
// later.
pub fn find(code: Code, stream: Stream, from: Size, guess_start: Size, limit: Size) -> Seam? {
  // Both readings really have a boundary at the seam, and the bridge has nothing of the guess's.
  claim if result is some(seam) {
    seam.from == from
      and position_after(code, stream, from, seam.bridge.size) == seam.at
      and position_after(code, stream, guess_start, seam.skipped) == seam.at
      and every i, symbol in seam.bridge { symbol_after(code, stream, from, i) == symbol }
  }

  var at = from, bridge = List<u8>()
  var guess_at = guess_start, skipped: Size = 0
  while at != guess_at {
    invariant position_after(code, stream, from, bridge.size) == at
    invariant position_after(code, stream, guess_start, skipped) == guess_at

    if min(at, guess_at) >= limit { return none }
    if at < guess_at {
      word = try code.match_at(stream, at)
      bridge.push(word.symbol)
      at += word.length
    } else {
      word = try code.match_at(stream, guess_at)
      skipped += 1
      guess_at += word.length
    }
  }

  Seam { from, at, bridge, skipped }
}
