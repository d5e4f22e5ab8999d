part of huffman

spec fn are_counts(counts: [u32; 256], block: [u8]) -> Bool {
  every symbol: u8 { counts[symbol] == block.count_of(symbol) }
}

// A symbol's total in the first tally, and in those from number `from` on.
spec fn tallied(tallies: [[u32; 256]; 8], from: Int, symbol: Int) -> Int {
  require 0 <= symbol < 256

  var total = Int(tallies[0][symbol])
  for k in 1..8 {
    total += if k >= from { Int(tallies[k][symbol]) } else { 0 }
  }

  total
}

spec fn are_tallies(tallies: [[u32; 256]; 8], from: Int, block: [u8]) -> Bool {
  every symbol in 0..256 { tallied(tallies, from, symbol) == block.count_of(u8(symbol)) }
}

// How often a symbol is in the pairs that the first `end` places of the tallies have counted.
spec fn in_pairs(tallies: [u32], end: Int, symbol: Int) -> Int {
  opaque
  if not (0 < end <= tallies.size) { return 0 }
  in_pairs(tallies, end - 1, symbol)
    + share_of((end - 1) % tally_size, symbol, Int(tallies[end - 1]))
}

// How often a symbol is in `count` of this pair.
spec fn share_of(pair: Int, symbol: Int, count: Int) -> Int {
  if pair >= 1 << 16 { return 0 }
  (if pair % 256 == symbol { count } else { 0 }) + (if pair / 256 == symbol { count } else { 0 })
}

spec fn are_pair_tallies(tallies: [u32], block: [u8]) -> Bool {
  tallies.size == 4 * tally_size and every symbol in 0..256 {
    in_pairs(tallies, tallies.size, symbol) == block.count_of(u8(symbol))
  }
}

spec fn has_added(counts: [u32; 256], start: [u32; 256], tallies: [u32], end: Int) -> Bool {
  every symbol in 0..256 {
    counts[symbol] == start[symbol] + in_pairs(tallies, end, symbol)
  }
}

proof fn adds_one(tallies: [u32], before: [u32], index: Int, end: Int, symbol: Int) {
  require 0 <= index < tallies.size, 0 <= end <= tallies.size, before.size == tallies.size
  require every i, count in tallies { count == before[i] + Int(i == index) }
  claim in_pairs(tallies, end, symbol)
    == in_pairs(before, end, symbol)
      + if index < end { share_of(index % tally_size, symbol, 1) } else { 0 }
  decreases end

  if end > 0 { adds_one(tallies, before, index, end - 1, symbol) }
}

proof fn tallies_a_pair(tallies: [u32], before: [u32], block: [u8], at: Int, tally: Int) {
  require 0 <= at <= block.size - 2,
    0 <= tally < 4,
    are_pair_tallies(before, block[..at]),
    tallies.size == before.size
  require every i, count in tallies {
    count == before[i] + Int(i == tally * tally_size + block.load_le16(at))
  }

  claim are_pair_tallies(tallies, block[..at + 2])

  pair = Int(block.load_le16(at))
  prove every symbol in 0..256 {
    in_pairs(tallies, tallies.size, symbol) == block[..at + 2].count_of(u8(symbol))
  } by {
    adds_one(tallies, before, tally * tally_size + pair, tallies.size, symbol)
  }
}

proof fn adds_a_row(tallies: [u32], tally: Int, second: Int, size: Int) {
  spec start = tally * tally_size + 256 * second

  require tallies.size == 4 * tally_size, 0 <= tally < 4, 0 <= second < 256, 0 <= size <= 256

  claim every symbol in 0..256 {
    in_pairs(tallies, start + size, symbol)
      == in_pairs(tallies, start, symbol)
        + (if symbol < size { Int(tallies[start + symbol]) } else { 0 })
        + (if symbol == second { tallies[start..start + size].sum(n => Int(n)) } else { 0 })
  } by {
    if size > 0 {
      adds_a_row(tallies, tally, second, size - 1)
      prove (start + size - 1) % tally_size == 256 * second + size - 1
    }
  }

  decreases size
}
