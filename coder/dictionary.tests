import random
import ./plain

// The proof only says that no wrong word is found.
test "a search finds the word that a plain reader does, if there is one" (seed: u64) {
  var rng = random.new(seed)
  words = plain.any_words(edit rng)
  code = Code.of(words)
  dictionary = Dictionary.of(code)
  for start in words.map(plain.spell) + ["", "0", "1"].map(bits => "{bits}") {
    for rest in ["0".repeat(64), "1".repeat(64), plain.any_bits(64, edit rng)] {
      bits = (start + rest).first_bytes(64)
      [found] = dictionary.search([plain.to_bytes(bits).load_be64(0)], proof_only(code))
      expected = words.first_where(word => bits.starts_with(plain.spell(word)))
      expect bits_used(found) == u64(expected?.length else 0)
      if expected is some(word) { expect symbols(found) == word.symbol }
    }
  }
}

test "a code with no words has none to find" {
  code = Code.of([])
  expect Dictionary.of(code).search([0, u64.max_value()], proof_only(code)) == [0, 0]
}
