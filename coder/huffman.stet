// Builds the most compact prefix code for some data.

import parallel
import ./code { Code, Length, Word, max_length }

// How many times each byte occurs.
pub type Counts = [Size; 256]

// Enough work to be worth handing to a thread, and little enough for a u32 to count.
const min_block_size = 1 << 20
const max_block_size = 1 << 24

// Clearing and adding up the tallies of pairs takes longer than it would save on a smaller block.
const min_size_for_pairs = 1 << 20

// It's five cache lines more than it has to be, so that a common pair's tallies don't all compete
// for one place in the cache.
const tally_size = (1 << 16) + 80

pub fn count(data: [u8]) -> Counts {
  var counts: Counts = [0; 256]
  block_size = (data.size / 64).clamp(min_block_size, max_block_size)
  for block_counts in parallel.map(data.chunks(block_size).list(), count_block) {
    for symbol in 0..256 { counts[symbol] += block_counts[symbol] }
  }

  counts
}

fn count_block(block: [u8]) -> [u32; 256] {
  if block.size >= min_size_for_pairs { count_by_pairs(block) } else { count_singly(block) }
}

// Counting two bytes at once takes half as many increments. Like `count_singly`, it keeps several
// tallies.
simd fn count_by_pairs(block: [u8]) -> [u32; 256] {
  require block.size <= max_block_size

  var tallies = List.filled(4 * tally_size, u32(0))
  whole = block.size / 32
  for i in 0..whole {
    block.prefetch(32 * i + 2048)
    for k in 0..16 {
      tallies[k % 4 * tally_size + block.load_le16(32 * i + 2 * k)] += 1
    }
  }

  var counts = count_singly(block[32 * whole..])
  for tally in tallies.chunks(tally_size) {
    for second in 0..256 {
      row = tally.chunk(second, 256)
      for first in 0..256 { counts[first] += row[first] }
      counts[second] += u32(row.sum(n => Int(n)))
    }
  }

  counts
}

// Keeps eight tallies, so that in a run of one byte an increment needn't wait for the last.
fn count_singly(block: [u8]) -> [u32; 256] {
  require block.size <= max_block_size

  var tallies = [[u32(0); 256]; 8]
  whole = block.size / 8
  for i in 0..whole {
    eight = block.load_le64(8 * i)
    for k in 0..8 { tallies[k][u8.wrap(eight >> (8 * k))] += 1 }
  }

  for byte in block[8 * whole..] { tallies[0][byte] += 1 }
  for k in 1..8 {
    for symbol in 0..256 { tallies[0][symbol] += tallies[k][symbol] }
  }

  tallies[0]
}

// Returns the canonical Huffman code, in which shorter words come first, and words of one length
// are in the order of their symbols. A byte that never occurs gets no word.
pub fn code_for(counts: Counts) -> Code {
  lengths = best_lengths(counts, max_length)
  var words = List<Word>(), next = u64(0)
  for length in 1..=max_length {
    for symbol in 0..256 {
      if lengths[symbol] != length { continue }
      words.push(Word { symbol: u8(symbol), bits: next, length })
      next += 1
    }

    next *= 2
  }

  Code.of(words) catch _ { panic("canonical words can be told apart") }
}

// One symbol, or a package of two items from the level below.
type Item { weight: i128, symbol: u8? }

// Returns the word lengths that make the data shortest, with none above `limit`. This is Larmore
// and Hirschberg's package-merge, which is as compact as Huffman's method wherever that keeps to
// the limit.
fn best_lengths(counts: Counts, limit: Length) -> [Int; 256] {
  require counts.count(n => n > 0) <= 1 << limit

  var leaves = List<Item>()
  for symbol, weight in counts {
    if weight > 0 { leaves.push(Item { weight, symbol: u8(symbol) }) }
  }

  leaves.sort_by(item => item.weight)
  var levels = [leaves].list()
  for level in 1..limit {
    below = levels[level - 1]
    packages = List.filled_by(below.size / 2, i => {
      Item { weight: below[2 * i].weight + below[2 * i + 1].weight, symbol: none }
    })

    levels.push((leaves + packages).sorted_by(item => item.weight))
  }

  // A symbol gets one bit for each level on which it's chosen. A lone symbol still needs one.
  var lengths = [0; 256]
  var chosen = max(2 * leaves.size - 2, leaves.size)
  for items in reverse levels {
    var package_count = 0
    for item in items[..chosen] {
      if item.symbol is some(symbol) { lengths[symbol] += 1 } else { package_count += 1 }
    }

    chosen = 2 * package_count
  }

  lengths
}
