// Finds the word for a symbol, for writing a stream or measuring one.

import ./bits { top_bit }
import ./code { Code, Word, max_length }
import ./writing { spelling_of, word_for, word_is_for_symbol }

// Each symbol's word, at the top of a u64, with its length in the lowest byte. A symbol with no
// word has zeros. A few of these can be joined with shifts and added up, each for one of its parts.
pub type Spellings = [u64; 256]

pub inline fn length_in(spelling: u64) -> Int { Int(spelling & 0xFF) }
pub inline fn bits_in(spelling: u64) -> u64 { spelling & ~u64(0xFF) }

pub fn spellings_of(code: Code) -> Spellings {
  claim are_spellings(result, code)

  var spellings: Spellings = [0; 256]
  for done, word in code.words {
    invariant every symbol: u8 {
      spellings[symbol]
        == if word_for(code, symbol) is some(own) and code.words[..done].has(own) {
          own.aligned() | u64(own.length)
        } else {
          0
        }
    }

    proof word_is_for_symbol(code, word)
    spellings[word.symbol] = word.aligned() | u64(word.length)
  }

  prove every symbol: u8 { spells(spellings[symbol], spelling_of(code, symbol)) } by {
    word_is_spelled(code, symbol)
  }

  spellings
}

// Whether a number's bits are these and then zeros, down to its lowest byte.
pub spec fn begins_with(number: u64, bits: [Bool]) -> Bool {
  opaque

  claim if result { bits.size <= max_length }

  bits.size <= max_length
    and every i in 0..max_length { top_bit(number, i) == (bits.get(i) else false) }
}

pub spec fn spells(spelling: u64, bits: [Bool]) -> Bool {
  begins_with(spelling, bits) and length_in(spelling) == bits.size
}

pub spec fn are_spellings(spellings: Spellings, code: Code) -> Bool {
  every symbol in 0..256 { spells(spellings[symbol], spelling_of(code, u8(symbol))) }
}

proof fn word_is_spelled(code: Code, symbol: u8) {
  spec spelling = if word_for(code, symbol) is some(word) {
    word.aligned() | u64(word.length)
  } else {
    0
  }

  claim spells(spelling, spelling_of(code, symbol))

  prove every i in 0..max_length {
    top_bit(spelling, i) == (spelling_of(code, symbol).get(i) else false)
  } by {
    if word_for(code, symbol) is some(word) { word_has_bit(word, i) } else { unfold top_bit(0, i) }
  }
}

proof fn word_has_bit(word: Word, i: Int) {
  require 0 <= i < max_length
  claim top_bit(word.aligned() | u64(word.length), i)
    == (i < word.length and top_bit(word.aligned(), i))
}
