// Finds where a guess falls into step with the true reading.

import ./code { Code }
import ./stream { Stream }

// Where two readings first share a boundary, which is at bit `at`. From there on they're the same.
// The reading from bit `from` gets there by the symbols in `bridge`, and the guess gets there by
// its first `skipped` symbols, which have to be thrown away.
pub data Seam { from: Size, at: Size, bridge: List<u8>, skipped: Size }

// Follows the reading from bit `from` and the one from `guess_start`, always moving the one that's
// behind. It gives up if either gets stuck, or would have to read a word that starts at `limit` or
// later.
pub fn find(code: Code, stream: Stream, from: Size, guess_start: Size, limit: Size) -> Seam? {
  var at = from, bridge = List<u8>()
  var guess_at = guess_start, skipped: Size = 0
  while at != guess_at {
    if min(at, guess_at) >= limit { return none }
    if at < guess_at {
      word = try code.match_at(stream, at)
      bridge.push(word.symbol)
      at += word.length
    } else {
      word = try code.match_at(stream, guess_at)
      skipped += 1
      guess_at += word.length
    }
  }

  Seam { from, at, bridge, skipped }
}
