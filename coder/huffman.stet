// Builds the most compact prefix code for some data.

part proofs/counting, proofs/lengths

import parallel
import ./code { Code, Length, Word, max_length, shares_fit }
import ./writing { bits_for, first_missing, word_for, word_is_for_symbol }

// How many times each byte occurs.
pub type Counts = [Size; 256]

// Enough work to be worth handing to a thread, and little enough for a u32 to count.
const min_block_size = 1 << 20
const max_block_size = 1 << 24

// Clearing and adding up the tallies of pairs takes longer than it would save on a smaller block.
const min_size_for_pairs = 1 << 20

// It's five cache lines more than it has to be, so that a common pair's tallies don't all compete
// for one place in the cache.
const tally_size = (1 << 16) + 80

pub fn count(data: [u8]) -> Counts {
  claim every symbol: u8 { result[symbol] == data.count_of(symbol) }

  var counts: Counts = [0; 256]
  block_size = (data.size / 64).clamp(min_block_size, max_block_size)
  blocks = List.filled_by(data.size.ceil_div(block_size), i => data.chunk_up_to(i, block_size))
  for i, block_counts in parallel.map(blocks, count_block) {
    invariant every symbol: u8 {
      counts[symbol] == data[..min(i * block_size, data.size)].count_of(symbol)
    }

    prove data[..min((i + 1) * block_size, data.size)] == data[..i * block_size] + blocks[i]
    for symbol in 0..256 { counts[symbol] += block_counts[symbol] }
  }

  counts
}

fn count_block(block: [u8]) -> [u32; 256] {
  claim are_counts(result, block)

  if block.size >= min_size_for_pairs { count_by_pairs(block) } else { count_singly(block) }
}

// Counting two bytes at once takes half as many increments. Like `count_singly`, it keeps several
// tallies.
simd fn count_by_pairs(block: [u8]) -> [u32; 256] {
  require block.size <= max_block_size
  claim are_counts(result, block)

  var tallies = List.filled(4 * tally_size, u32(0))
  whole = block.size / 32
  for i in 0..whole {
    block.prefetch(32 * i + 2048)
    for k in 0..16 {
      spec before = tallies
      tallies[k % 4 * tally_size + block.load_le16(32 * i + 2 * k)] += 1
      proof tallies_a_pair(tallies, before, block, 32 * i + 2 * k, k % 4)
    }
  }

  var counts = count_singly(block[32 * whole..])
  spec rest = counts
  for t in 0..4 {
    tally = tallies.chunk(t, tally_size)
    for second in 0..256 {
      invariant has_added(counts, rest, tallies, t * tally_size + 256 * second)

      row = tally.chunk(second, 256)
      for first in 0..256 { counts[first] += row[first] }

      counts[second] += u32(row.sum(n => Int(n)))
      prove has_added(counts, rest, tallies, t * tally_size + 256 * (second + 1)) by {
        adds_a_row(tallies, t, second, 256)
      }
    }
  }

  counts
}

// Keeps eight tallies, so that in a run of one byte an increment needn't wait for the last.
fn count_singly(block: [u8]) -> [u32; 256] {
  require block.size <= max_block_size
  claim are_counts(result, block)

  var tallies = [[u32(0); 256]; 8]
  whole = block.size / 8
  for i in 0..whole {
    invariant are_tallies(tallies, 1, block[..8 * i])

    eight = block.load_le64(8 * i)
    for k in 0..8 {
      invariant are_tallies(tallies, 1, block[..8 * i + k])

      prove u8.wrap(eight >> (8 * k)) == block[8 * i + k] by { cases k }
      tallies[k][u8.wrap(eight >> (8 * k))] += 1
    }
  }

  for i, byte in block[8 * whole..] {
    invariant are_tallies(tallies, 1, block[..8 * whole + i])

    tallies[0][byte] += 1
  }

  for k in 1..8 {
    invariant are_tallies(tallies, k, block)

    for symbol in 0..256 {
      invariant every other in 0..256 {
        tallied(tallies, if other < symbol { k + 1 } else { k }, other) == block.count_of(u8(other))
      }

      tallies[0][symbol] += tallies[k][symbol]
    }
  }

  tallies[0]
}

// Whether the code has a word for each byte that was counted, and no such code is more compact.
pub spec fn is_best(code: Code, counts: Counts) -> Bool {
  opaque
  covers(lengths_in(code), counts, max_length) and every other: Code {
    if covers(lengths_in(other), counts, max_length) {
      cost(lengths_in(code), counts) <= cost(lengths_in(other), counts)
    }
  }
}

// Returns the canonical Huffman code, in which shorter words come first, and words of one length
// are in the order of their symbols. A byte that never occurs gets no word.
pub fn code_for(counts: Counts) -> Code {
  claim is_best(result, counts)

  lengths = best_lengths(counts, max_length)
  var words = List<Word>(), next = u64(0)
  for length in 1..max_length + 1 {
    for symbol in 0..256 {
      invariant has_words_before(words, lengths, length, symbol)

      if lengths[symbol] != length { continue }
      words.push(Word { symbol: u8(symbol), bits: next, length })
      next += 1
    }

    next *= 2
  }

  code = Code.of(words) catch _ { panic("canonical words can be told apart") }
  proof has_best_lengths(code, words, lengths, counts)
  code
}

// One symbol, or a package of two items from the level below.
type Item { weight: i128, symbol: u8? }

// Returns the word lengths that make the data shortest, with none above `limit`. This is Larmore
// and Hirschberg's package-merge, which is as compact as Huffman's method wherever that keeps to
// the limit.
fn best_lengths(counts: Counts, limit: Length) -> [Int; 256] {
  require counts.count(n => n > 0) <= 1 << limit
  claim are_best(result, counts, limit)

  leaves = leaves_of(counts)
  var levels = [leaves].list()
  spec var packed: [[Item]] = [[]]
  for level in 1..limit {
    invariant levels.size == level and are_levels(levels, packed, leaves)

    below = levels[level - 1]
    packages = List.filled_by(below.size / 2, i => {
      Item { weight: below[2 * i].weight + below[2 * i + 1].weight, symbol: none }
    })

    spec packed = packed + [packages[..]]
    items = (leaves + packages).sorted_by(item => item.weight)
    prove is_level(items, leaves, packed[level], below)
    levels.push(items)
  }

  // A symbol gets one bit for each level on which it's chosen. A lone symbol still needs one.
  var lengths = [0; 256]
  var chosen = max(2 * leaves.size - 2, leaves.size)
  spec least = total(levels[limit - 1], chosen)
  proof levels_are_sound(levels, packed, leaves, counts, limit - 1)
  for level, items in reverse levels {
    invariant chosen >= 0
      and cost(lengths, counts) + total(level_below(levels, level), chosen) <= least
    invariant every symbol in 0..256 { 0 <= lengths[symbol] <= limit - level }
    invariant if level == limit {
      chosen == first_chosen(leaves)
    } else {
      covers(lengths, counts, limit)
    }

    spec before = lengths
    proof levels_are_sound(levels, packed, leaves, counts, level)
    package_count = lengthen(edit lengths, items[..chosen], proof_only(counts))
    proof chooses(
      lengths,
      before,
      counts,
      items,
      leaves,
      packed[level],
      level_below(levels, level),
      chosen,
    )
    chosen = 2 * package_count
  }

  prove every other: [Int; 256] {
    if is_possible(other, counts, limit) { least <= cost(other, counts) }
  } by {
    none_is_cheaper(other, counts, levels, packed, leaves)
  }

  lengths
}

// Returns an item for each byte that occurs, lightest first.
fn leaves_of(counts: Counts) -> List<Item> {
  claim are_leaves(result, counts)

  var leaves = List<Item>()
  for symbol, weight in counts {
    invariant has_leaves(leaves, counts, symbol)

    if weight > 0 { leaves.push(Item { weight, symbol: u8(symbol) }) }
  }

  spec unsorted = leaves
  leaves.sort_by(item => item.weight)
  proof sorts_leaves(leaves, unsorted, counts)
  leaves
}

// Adds a bit to the length of each symbol among the items, and returns how many are packages.
fn lengthen(edit lengths: [Int; 256], items: [Item], counts: ProofOnly<Counts>) -> Size {
  proved require every item in items { item.is_sound(counts) }
  claim result == items.count(item => item.symbol is none)
  claim has_lengthened(lengths, old lengths, counts, items)

  var package_count: Size = 0
  for i, item in items {
    invariant has_lengthened(lengths, old lengths, counts, items[..i])

    spec before = lengths
    if item.symbol is some(symbol) {
      lengths[symbol] += 1
      proof one_more_bit(lengths, before, counts, symbol)
    } else {
      package_count += 1
    }
  }

  package_count
}

// No code that has words for the data takes fewer bits for it than the best code for its counts.
pub proof fn is_most_compact(code: Code, other: Code, counts: Counts, data: [u8]) {
  require is_best(code, counts), every symbol: u8 { counts[symbol] == data.count_of(symbol) }
  claim first_missing(code, data) is none
  claim if first_missing(other, data) is none {
    bits_for(code, data).size <= bits_for(other, data).size
  }

  prove every symbol in data { word_for(code, symbol) is not none }

  size_is_cost(code, data)
  size_is_cost(other, data)
  if first_missing(other, data) is none {
    prove covers(lengths_in(other), counts, max_length)
    prove cost(lengths_in(code), counts) == bits_for(code, data).size
    prove cost(lengths_in(other), counts) == bits_for(other, data).size
  }
}
