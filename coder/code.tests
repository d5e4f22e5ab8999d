import random
import ./plain

test "a word is refused for its length, whatever its bits" {
  length = each<i128>(0, 57, 255, -1, (1 << 64) + 3)
  expect Word.of(97, each<i128>(0, 1, -1, u64.max_value()), length) fails :bad_length(97)
}

test "a word's bits have to fit in its length" {
  expect Word.of(97, 7, 3) == Word { symbol: 97, bits: 7, length: 3 }
  expect Word.of(97, each<i128>(8, -1, u64.max_value(), 1 << 64), 3) fails :bad_bits(97)
  expect Word.of(97, (1 << 56) - 1, 56) == Word { symbol: 97, bits: (1 << 56) - 1, length: 56 }
  expect Word.of(97, 1 << 56, 56) fails :bad_bits(97)
}

test "a word's symbol has to be a byte" {
  expect Word.of(255, 0, 1) == Word { symbol: 255, bits: 0, length: 1 }
  expect Word.of(256, 0, 1) fails :not_a_byte(256)
  expect Word.of(-1, 0, 1) fails :not_a_byte(-1)
}

test "words that can't be told apart are refused" {
  expect Code.of(plain.lettered(["01", "1", "010"])) fails :ambiguous('a', 'c')
  expect Code.of(plain.lettered(["00", "0"])) fails :ambiguous('b', 'a')
  expect Code.of(plain.lettered(["1", "1"])) fails :ambiguous('a', 'b')
  expect Code.of(plain.lettered(["0"]) + plain.lettered(["1"])) fails :repeated('a')
}

type Shape = Int where 2 <= it < 32  // A 1 bit, and then a word of up to four bits.

test "a code is accepted just when no word begins another" (shapes: [Shape; 4]) {
  texts = shapes.map(shape => shape.to_radix(2, 1))
  spellings = texts.map(text => text[1..])
  is_clear = spellings.all(a => spellings.count(b => b.starts_with(a)) == 1)
  if is_clear {
    expect Code.of(plain.lettered(spellings)) succeeds
  } else {
    expect Code.of(plain.lettered(spellings)) fails :ambiguous(_, _)
  }
}

test "the word at each bit is the one that a plain reader finds" (seed: u64) {
  var rng = random.new(seed)
  words = plain.any_words(edit rng)
  code = Code.of(words)
  bits = plain.encode(words, plain.any_data(words, 6, edit rng)) + plain.any_bits(20, edit rng)
  bytes = plain.to_bytes(bits, padding: each('0', '1'))
  spellings = words.map(plain.spell)
  for at in 0..=bits.size {
    expected = spellings.find_where(spelling => bits[at..].starts_with(spelling))
    found = code.match_at(Stream { bytes, bit_count: bits.size }, at)
    expect found?.symbol == expected.map(i => words[i].symbol)
    expect found.map(word => Int(word.length)) == expected.map(i => spellings[i].size)
  }
}

test "a code with no words matches nothing" {
  expect Code.of([]).match_at(Stream { bytes: [0], bit_count: 8 }, 0) is none
}

test "the stride is the largest number that divides every word's length" (seed: u64) {
  var rng = random.new(seed)
  step = rng.between(1, 7)
  words = plain.any_words(edit rng).filter(word => word.length % step == 0)
  divisors =
    List.filled_by(max_length, i => i + 1).filter(n => words.all(word => word.length % n == 0))
  expect Code.of(words).stride() == if words.is_empty() { 1 } else { divisors[divisors.size - 1] }
}
