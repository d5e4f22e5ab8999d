// Chooses how lanes take symbols from a stream, which only changes the speed.

import ./code { Code, Word }
import ./spread { spread_starts }
import ./stream { Stream }
import ./table { PerLookup }

pub type Style =
  | pairs  // A lookup gives up to two symbols, so a whole burst's fit in one store.
  | fours  // A lookup gives up to four. That takes two stores, which pays if words are short.
  // Nearly all of the stream is this word of one bit, so it's counted and not looked up.
  | streaks(Word)

pub spec fn Style.suits(self, code: Code) -> Bool {
  if self is :streaks(common) { code.words.has(common) and common.length == 1 }
}

pub fn Style.per_lookup(self) -> PerLookup {
  match self {
    :pairs => 2
    :fours => 4
    :streaks(_) => 1
  }
}

// Goes by guesses at a few words from all through the stream. The code alone can't tell, since a
// word of one bit may be half of the stream or all of it.
pub fn style_for(code: Code, stream: Stream) -> Style {
  claim result.suits(code)

  var bits = 0, words = 0, one_bit_words = 0
  for start in spread_starts(stream.bit_count, code.stride(), min(stream.bit_count >> 14, 256)) {
    var at = start
    for _ in 0..32 {
      word = code.match_at(stream, at) else break
      at += word.length
      bits += word.length
      words += 1
      one_bit_words += Int(word.length == 1)
    }
  }

  // These are about where the styles are equally quick.
  if 100 * one_bit_words > 85 * words
      and code.words.first_where(word => word.length == 1) is some(common) {
    return :streaks(common)
  }

  if 10 * bits < 47 * words { :fours } else { :pairs }
}
