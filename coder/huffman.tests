import random
import ./plain

fn counts_from(firsts: [Size]) -> Counts {
  var counts: Counts = [0; 256]
  counts[..firsts.size].copy_from(firsts)
  counts
}

fn coded_bits(code: Code, counts: Counts) -> Int {
  code.words.sum(word => counts[word.symbol] * word.length)
}

// Huffman's own method: each merging of the two lightest trees costs a bit for each of their
// symbols.
fn huffman_bits(counts: Counts) -> Int {
  var weights: List<Int> = counts.filter(n => n > 0).map(n => Int(n))
  if weights.size == 1 { return weights[0] }
  var total = 0
  while weights.size > 1 {
    weights.sort()
    merged = weights.remove(0) + weights.remove(0)
    total += merged
    weights.push(merged)
  }

  total
}

fn fibonacci(size: Size) -> Counts {
  var counts = counts_from([1, 1])
  for i in 2..size { counts[i] = counts[i - 1] + counts[i - 2] }
  counts
}

test "a code worked by hand" {
  words = code_for(count("abracadabra")).words
  expect words.map(word => "{Char(word.symbol)}={plain.spell(word)}").join(" ")
    == "a=0 b=100 c=101 d=110 r=111"
}

test "no data has no words, and a lone symbol has one bit" {
  expect code_for(count("")).words == []
  expect code_for(count("aaa")).words == plain.lettered(["0"])
}

test "the code is as compact as Huffman's, and has a word for each byte that occurs" (seed: u64) {
  var rng = random.new(seed)
  var counts: Counts = [0; 256]
  spread = 1 + rng.below(36)
  for _ in 0..rng.below(1 << rng.below(11)) {
    counts[rng.below(256)] = 1 + rng.below(1 << rng.below(spread))
  }

  code = code_for(counts)
  expect coded_bits(code, counts) == huffman_bits(counts)
  expect code.words.size == counts.count(n => n > 0)
  expect code.words.all(word => counts[word.symbol] > 0)
}

test "the deepest Huffman code that fits is kept, and a deeper one is flattened" {
  expect coded_bits(code_for(fibonacci(57)), fibonacci(57)) == huffman_bits(fibonacci(57))
  deeper = code_for(fibonacci(80))
  expect deeper.words.size == 80
  expect deeper.words.sum(word => 1 << (max_length - word.length)) == 1 << max_length
  expect best_lengths(counts_from([1, 1, 2, 4, 8]), 3)[..5] == [3, 3, 3, 3, 1]
}

test "the largest counts don't overflow" {
  expect code_for([1 << 56; 256]).words.all(word => word.length == 8)
}

test "counting agrees with a plain count" (data: List<u8>) {
  counts = count(data)
  for symbol in 0..256 { expect counts[symbol] == data.count(byte => byte == symbol) }
}

test "counting by pairs agrees with a plain count" (seed: u64) {
  var rng = random.new(seed)
  data = List.filled_by(rng.below(200), _ => u8(rng.below(1 << rng.below(9))))
  for symbol, n in count_by_pairs(data) { expect n == data.count(byte => byte == symbol) }
}

test "counts are added up across blocks" {
  data = List.filled(min_block_size, u8(7)) + [7, 9, 9]
  expect count(data) == counts_from([0, 0, 0, 0, 0, 0, 0, min_block_size + 1, 0, 2])
}

// The proof only covers calls that return, and the other test's counts never need the limit.
test "any counts get a code with no gaps, even if it has to be flattened" (seed: u64) {
  var rng = random.new(seed)
  var counts = fibonacci(rng.between(2, 80))
  for _ in 0..rng.below(1 << rng.below(10)) {
    counts[rng.below(256)] = 1 + rng.below(1 << rng.below(56))
  }

  rng.shuffle(edit counts)
  words = code_for(counts).words
  expect words.size == counts.count(n => n > 0)
  expect words.sum(word => 1 << (max_length - word.length)) == 1 << max_length
}
