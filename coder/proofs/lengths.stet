// Why package-merge gives the best lengths. What it chooses costs no more than the lightest items
// of its top level, and any prefix code's lengths cost at least that much.

part of huffman

spec fn lengths_in(code: Code) -> [Int] {
  opaque

  claim result.size == 256
    and every symbol, length in result { length == (word_for(code, u8(symbol))?.length else 0) }

  range_list(0, 256).map(symbol => Int(word_for(code, u8(symbol))?.length else 0))
}

spec fn covers(lengths: [Int], counts: Counts, limit: Int) -> Bool {
  lengths.size == 256
    and every symbol in 0..256 { counts[symbol] == 0 or 1 <= lengths[symbol] <= limit }
}

// How many bits the counted bytes take.
spec fn cost(lengths: [Int], counts: Counts) -> Int {
  opaque
  range_list(0, 256).sum(symbol => counts[symbol] * (lengths.get(symbol) else 0))
}

// How much of the code's tree a word of this length takes, if it reaches that depth.
spec fn share(length: Int, depth: Int) -> Int {
  claim result >= 0

  if 1 <= depth <= length <= max_length { 1 << (max_length - length) } else { 0 }
}

spec fn used_length(lengths: [Int], counts: Counts, symbol: Int) -> Int {
  if (counts.get(symbol) else 0) > 0 { lengths.get(symbol) else 0 } else { 0 }
}

spec fn shares(lengths: [Int], counts: Counts, depth: Int) -> Int {
  opaque
  range_list(0, 256).sum(symbol => share(used_length(lengths, counts, symbol), depth))
}

// Whether some prefix code has these lengths, by Kraft's inequality.
spec fn is_possible(lengths: [Int], counts: Counts, limit: Int) -> Bool {
  covers(lengths, counts, limit) and shares(lengths, counts, 1) <= 1 << max_length
}

spec fn are_best(lengths: [Int; 256], counts: Counts, limit: Int) -> Bool {
  covers(lengths, counts, limit) and every other: [Int; 256] {
    if is_possible(other, counts, limit) { cost(lengths, counts) <= cost(other, counts) }
  }
}

spec fn has_words_before(words: [Word], lengths: [Int; 256], length: Int, end: Int) -> Bool {
  (every word in words { word.length == lengths[word.symbol] }) and every symbol in 0..256 {
    if 1 <= lengths[symbol] < length + Int(symbol < end) {
      any word in words { word.symbol == symbol }
    }
  }
}

proof fn has_best_lengths(code: Code, words: [Word], lengths: [Int; 256], counts: Counts) {
  require is_permutation(code.words, words),
    has_words_before(words, lengths, max_length + 1, 0),
    are_best(lengths, counts, max_length)
  claim is_best(code, counts)

  prove every symbol in 0..256 {
    counts[symbol] == 0 or lengths_in(code)[symbol] == lengths[symbol]
  } by {
    if words.first_where(word => word.symbol == symbol) is some(word) {
      word_is_for_symbol(code, word)
    }
  }

  prove every other: Code {
    if covers(lengths_in(other), counts, max_length) {
      cost(lengths, counts) <= cost(lengths_in(other), counts)
    }
  } by {
    code_is_possible(other, counts)
  }
}

proof fn code_is_possible(code: Code, counts: Counts) {
  claim shares(lengths_in(code), counts, 1) <= 1 << max_length

  shares_fit(code, code.words.size)
  shares_by_symbol(code, 256)
  unfold shares(lengths_in(code), counts, 1)
}

proof fn shares_by_symbol(code: Code, end: Int) {
  require 0 <= end <= 256
  claim range_list(0, end).sum(symbol => share(lengths_in(code)[symbol], 1))
    <= code.words.sum(word => if word.symbol < end { 1 << (max_length - word.length) } else { 0 })
  decreases end

  if end > 0 {
    shares_by_symbol(code, end - 1)
    own = code.words.sum(word => if word.symbol == end - 1 {
      1 << (max_length - word.length)
    } else {
      0
    })

    prove share(lengths_in(code)[end - 1], 1) <= own
    prove code.words.sum(word => if word.symbol < end {
      1 << (max_length - word.length)
    } else {
      0
    })
      == code.words.sum(word => if word.symbol < end - 1 {
        1 << (max_length - word.length)
      } else {
        0
      }) + own
  }
}

proof fn size_is_cost(code: Code, data: [u8]) {
  claim bits_for(code, data).size
    == range_list(0, 256).sum(symbol => data.count_of(u8(symbol)) * lengths_in(code)[symbol])
  decreases data.size

  if data.last() is some(last) {
    rest = data[..data.size - 1]
    size_is_cost(code, rest)
    before = range_list(0, 256).map(symbol => rest.count_of(u8(symbol)) * lengths_in(code)[symbol])
    after = range_list(0, 256).map(symbol => data.count_of(u8(symbol)) * lengths_in(code)[symbol])
    prove after == before.with_item_at(Int(last), before[last] + lengths_in(code)[last])
    prove after.sum() == before.sum() + lengths_in(code)[last]
  }
}

proof fn one_more_bit(lengths: [Int; 256], before: [Int; 256], counts: Counts, symbol: u8) {
  require every other in 0..256 { lengths[other] == before[other] + Int(other == symbol) }
  claim cost(lengths, counts) == cost(before, counts) + counts[symbol]

  terms = range_list(0, 256).map(other => counts[other] * before[other])
  after = range_list(0, 256).map(other => counts[other] * lengths[other])
  prove after == terms.with_item_at(Int(symbol), terms[symbol] + counts[symbol])
}

spec fn Item.is_sound(self, counts: Counts) -> Bool {
  @weight > 0 and if @symbol is some(symbol) { @weight == counts[symbol] }
}

spec fn is_rising(items: [Item]) -> Bool {
  every j in 0..items.size {
    every i in 0..j { items[i].weight <= items[j].weight }
  }
}

// The weight of the first `count` items.
spec fn total(items: [Item], count: Int) -> Int {
  items[..count.clamp(0, items.size)].sum(item => Int(item.weight))
}

// How far the items that are lighter than `weight` fall short of it. That doesn't depend on their
// order, and says how light any number of them can be.
spec fn shortfall(items: [Item], weight: Int) -> Int {
  items.sum(item => max(weight - Int(item.weight), 0))
}

spec fn has_leaves(leaves: [Item], counts: Counts, end: Int) -> Bool {
  0 <= end <= 256
    and (every leaf in leaves { leaf.symbol is not none and leaf.is_sound(counts) })
    and leaves.size == range_list(0, end).count(symbol => counts[symbol] > 0)
    and (every symbol in 0..256 {
      leaves.count(leaf => leaf.symbol == u8(symbol)) == Int(symbol < end and counts[symbol] > 0)
    })
    and every weight: i128 {
      shortfall(leaves, Int(weight)) == range_list(0, end)
        .sum(symbol => if counts[symbol] > 0 { max(Int(weight) - counts[symbol], 0) } else { 0 })
    }
}

spec fn are_leaves(leaves: [Item], counts: Counts) -> Bool {
  is_rising(leaves) and has_leaves(leaves, counts, 256)
}

proof fn sorts_leaves(leaves: [Item], unsorted: [Item], counts: Counts) {
  require is_permutation(leaves, unsorted), has_leaves(unsorted, counts, 256)
  claim has_leaves(leaves, counts, 256)
}

spec fn is_level(items: [Item], leaves: [Item], packages: [Item], below: [Item]) -> Bool {
  opaque
  is_rising(items) and is_permutation(items, leaves + packages) and are_packages(packages, below)
}

spec fn are_packages(packages: [Item], below: [Item]) -> Bool {
  packages.size == below.size / 2 and every i, package in packages {
    package.symbol is none and package.weight == below[2 * i].weight + below[2 * i + 1].weight
  }
}

spec fn level_below(levels: [List<Item>], level: Int) -> [Item] { levels.get(level - 1) else [] }

spec fn are_levels(levels: [List<Item>], packed: [[Item]], leaves: [Item]) -> Bool {
  packed.size == levels.size and every level, items in levels {
    is_level(items, leaves, packed[level], level_below(levels, level))
  }
}

spec fn first_chosen(leaves: [Item]) -> Int { max(2 * leaves.size - 2, leaves.size) }

// Whether a level is in order, and has every leaf among the items that the top one would choose.
spec fn is_sound(items: [Item], leaves: [Item], counts: Counts) -> Bool {
  is_rising(items) and items.size <= max(2 * leaves.size - 1, 0) and every i, item in items {
    item.is_sound(counts) and (item.symbol is none or i < first_chosen(leaves))
  }
}

proof fn levels_are_sound(
  levels: [List<Item>],
  packed: [[Item]],
  leaves: [Item],
  counts: Counts,
  level: Int,
) {
  require are_levels(levels, packed, leaves), are_leaves(leaves, counts), 0 <= level < levels.size
  claim is_sound(levels[level], leaves, counts)
    and is_sound(level_below(levels, level), leaves, counts)
  claim every leaf in leaves { levels[level].has(leaf) }
  decreases level

  if level > 0 { levels_are_sound(levels, packed, leaves, counts, level - 1) }
  level_is_sound(levels[level], leaves, packed[level], level_below(levels, level), counts)
}

proof fn level_is_sound(
  items: [Item],
  leaves: [Item],
  packages: [Item],
  below: [Item],
  counts: Counts,
) {
  require is_level(items, leaves, packages, below),
    every leaf in leaves { leaf.symbol is not none and leaf.is_sound(counts) }
  require is_sound(below, leaves, counts),
    below.is_empty() or every leaf in leaves { below.has(leaf) }
  claim is_sound(items, leaves, counts) and every leaf in leaves { items.has(leaf) }
}

// In a list that's in order, the shortfall gives the weight of the first items exactly.
proof fn lightest_total(items: [Item], count: Int) {
  require is_rising(items), 1 <= count <= items.size
  claim total(items, count)
    == count * Int(items[count - 1].weight) - shortfall(items, Int(items[count - 1].weight))

  weight = Int(items[count - 1].weight)
  prove shortfall(items[count..], weight) == 0
}

proof fn any_total(items: [Item], count: Int, weight: Int) {
  require 0 <= count <= items.size
  claim total(items, count) >= count * weight - shortfall(items, weight)
}

proof fn packages_total(packages: [Item], below: [Item], count: Int) {
  require are_packages(packages, below), 0 <= count <= packages.size
  claim total(packages, count) == total(below, 2 * count)
  decreases count

  if count > 0 { packages_total(packages, below, count - 1) }
}

spec fn has_lengthened(
  lengths: [Int; 256],
  before: [Int; 256],
  counts: Counts,
  items: [Item],
) -> Bool {
  cost(lengths, counts)
      == cost(before, counts)
        + items.sum(item => if item.symbol is none { 0 } else { Int(item.weight) })
    and every symbol in 0..256 {
      lengths[symbol] == before[symbol] + items.count(item => item.symbol == u8(symbol))
    }
}

// The packages among a level's first items weigh at least as much as that many of the lightest.
proof fn chosen_packages(
  items: [Item],
  leaves: [Item],
  packages: [Item],
  below: [Item],
  chosen: Int,
) {
  spec taken = items[..chosen].filter(item => item.symbol is none)

  require is_level(items, leaves, packages, below), is_rising(below), 0 <= chosen <= items.size
  require every leaf in leaves { leaf.symbol is not none }

  claim total(below, 2 * taken.size) <= taken.sum(item => Int(item.weight))

  rest = items[chosen..].filter(item => item.symbol is none)
  packages_are_kept(items, leaves, packages)
  packages_total(packages, below, taken.size)
  if taken.size > 0 {
    weight = Int(packages[taken.size - 1].weight)
    lightest_total(packages, taken.size)
    any_total(taken, taken.size, weight)
    shortfalls_add(packages, taken, rest, weight)
  }
}

proof fn packages_are_kept(items: [Item], leaves: [Item], packages: [Item]) {
  require is_permutation(items, leaves + packages)
  require every leaf in leaves { leaf.symbol is not none },
    every package in packages { package.symbol is none }
  claim is_permutation(packages, items.filter(item => item.symbol is none))

  prove (leaves + packages).filter(item => item.symbol is none) == packages
}

proof fn shortfalls_add(items: [Item], a: [Item], b: [Item], weight: Int) {
  require is_permutation(items, a + b)
  claim shortfall(items, weight) == shortfall(a, weight) + shortfall(b, weight)
    and shortfall(b, weight) >= 0
}

proof fn chooses(
  lengths: [Int; 256],
  before: [Int; 256],
  counts: Counts,
  items: [Item],
  leaves: [Item],
  packages: [Item],
  below: [Item],
  chosen: Int,
) {
  require is_level(items, leaves, packages, below),
    is_rising(below),
    is_sound(items, leaves, counts),
    are_leaves(leaves, counts)
  require 0 <= chosen <= items.size, has_lengthened(lengths, before, counts, items[..chosen])
  claim cost(lengths, counts) + total(below, 2 * items[..chosen].count(item => item.symbol is none))
    <= cost(before, counts) + total(items, chosen)
  claim every symbol in 0..256 {
    Int(chosen == first_chosen(leaves) and counts[symbol] > 0)
      <= lengths[symbol] - before[symbol]
      <= 1
  } by {
    prove packages.count(item => item.symbol == u8(symbol)) == 0
    prove items.count(item => item.symbol == u8(symbol)) == Int(counts[symbol] > 0)
    prove if chosen == first_chosen(leaves) {
      items[chosen..].count(item => item.symbol == u8(symbol)) == 0
    }
  }

  chosen_packages(items, leaves, packages, below, chosen)
  prove total(items, chosen)
    == items[..chosen].sum(item => if item.symbol is none { 0 } else { Int(item.weight) })
      + items[..chosen].filter(item => item.symbol is none).sum(item => Int(item.weight))
}

// How many of another code's words reach this depth, and what their bits from there on cost.
spec fn reaching(lengths: [Int], counts: Counts, depth: Int) -> Int {
  opaque

  claim result >= 0

  range_list(0, 256).sum(symbol => Int(used_length(lengths, counts, symbol) >= depth))
}

spec fn cost_from(lengths: [Int], counts: Counts, depth: Int) -> Int {
  opaque
  range_list(0, 256)
    .sum(symbol => counts[symbol] * max(used_length(lengths, counts, symbol) - depth + 1, 0))
}

// How many of a level's items those bits stand for.
spec fn item_count(lengths: [Int], counts: Counts, depth: Int, limit: Int) -> Int {
  opaque

  claim result >= 0
  decreases limit - depth

  if depth > limit { return 0 }
  reaching(lengths, counts, depth) + item_count(lengths, counts, depth + 1, limit) / 2
}

proof fn none_is_cheaper(
  other: [Int],
  counts: Counts,
  levels: [List<Item>],
  packed: [[Item]],
  leaves: [Item],
) {
  spec limit = levels.size

  require 1 <= limit <= max_length,
    is_possible(other, counts, limit),
    are_levels(levels, packed, leaves),
    are_leaves(leaves, counts)

  claim total(levels[limit - 1], first_chosen(leaves)) <= cost(other, counts)

  top = levels[limit - 1]
  count = item_count(other, counts, 1, limit)
  costs_at_least(other, counts, levels, packed, leaves, 1)
  leaves_few_nodes(other, counts, 1, limit)
  levels_are_sound(levels, packed, leaves, counts, limit - 1)
  total_grows(top, first_chosen(leaves), count)
}

proof fn total_grows(items: [Item], fewer: Int, more: Int) {
  require 0 <= fewer <= more <= items.size, every item in items { item.weight > 0 }
  claim total(items, fewer) <= total(items, more)
}

// The words that reach a depth need `nodes` of the tree's nodes there, and each of those but the
// last is full.
proof fn leaves_few_nodes(other: [Int], counts: Counts, depth: Int, limit: Int) {
  spec nodes = 2 * reaching(other, counts, depth) - item_count(other, counts, depth, limit)

  require 1 <= depth <= limit <= max_length, covers(other, counts, limit)

  claim (nodes - 1) * (1 << (max_length - depth)) < shares(other, counts, depth)

  decreases limit - depth

  unfold item_count(other, counts, depth, limit) 2
  shares_split(other, counts, depth, 256)
  unfold shares(other, counts, depth + 1)
  unfold reaching(other, counts, depth)
  unfold reaching(other, counts, depth + 1)
  if depth < limit {
    leaves_few_nodes(other, counts, depth + 1, limit)
  } else {
    prove reaching(other, counts, depth + 1) == 0 and shares(other, counts, depth + 1) == 0
  }

  cases depth
}

proof fn shares_split(other: [Int], counts: Counts, depth: Int, end: Int) {
  spec ending = range_list(0, end).sum(symbol => Int(used_length(other, counts, symbol) >= depth))
    - range_list(0, end).sum(symbol => Int(used_length(other, counts, symbol) >= depth + 1))

  require 1 <= depth <= max_length, end >= 0

  claim range_list(0, end).sum(symbol => share(used_length(other, counts, symbol), depth))
    == range_list(0, end).sum(symbol => share(used_length(other, counts, symbol), depth + 1))
      + ending * (1 << (max_length - depth))

  decreases end

  if end > 0 { shares_split(other, counts, depth, end - 1) }
}

proof fn costs_at_least(
  other: [Int],
  counts: Counts,
  levels: [List<Item>],
  packed: [[Item]],
  leaves: [Item],
  depth: Int,
) {
  spec limit = levels.size
  spec items = level_below(levels, limit + 1 - depth)
  spec count = item_count(other, counts, depth, limit)

  require 1 <= depth <= limit + 1,
    covers(other, counts, limit),
    are_levels(levels, packed, leaves),
    are_leaves(leaves, counts)

  claim count <= items.size and total(items, count) <= cost_from(other, counts, depth)

  decreases limit + 1 - depth

  unfold item_count(other, counts, depth, limit)
  if depth <= limit {
    level = limit - depth
    below = level_below(levels, level)
    deeper = item_count(other, counts, depth + 1, limit)
    costs_at_least(other, counts, levels, packed, leaves, depth + 1)
    levels_are_sound(levels, packed, leaves, counts, level)
    unfold is_level(items, leaves, packed[level], below)
    total_grows(below, deeper / 2 * 2, deeper)
    packages_total(packed[level], below, deeper / 2)
    weight = if count > 0 { Int(items[count - 1].weight) } else { 0 }
    if count > 0 { lightest_total(items, count) }
    any_total(packed[level], deeper / 2, weight)
    leaves_cost(other, counts, leaves, depth, i128(weight))
    shortfalls_add(items, leaves, packed[level], weight)
  }
}

// The bits at one depth cost at least as much as that many of the lightest leaves.
proof fn leaves_cost(other: [Int], counts: Counts, leaves: [Item], depth: Int, weight: i128) {
  require depth >= 1, are_leaves(leaves, counts)
  claim reaching(other, counts, depth) * Int(weight) - shortfall(leaves, Int(weight))
    <= cost_from(other, counts, depth) - cost_from(other, counts, depth + 1)

  first_leaves_cost(other, counts, depth, Int(weight), 256)
}

proof fn first_leaves_cost(other: [Int], counts: Counts, depth: Int, weight: Int, end: Int) {
  require depth >= 1, 0 <= end <= 256
  claim range_list(0, end).sum(symbol => Int(used_length(other, counts, symbol) >= depth)) * weight
      - range_list(0, end)
        .sum(symbol => if counts[symbol] > 0 { max(weight - counts[symbol], 0) } else { 0 })
    <= range_list(0, end)
        .sum(symbol => counts[symbol] * max(used_length(other, counts, symbol) - depth + 1, 0))
      - range_list(0, end).sum(
        symbol => counts[symbol] * max(used_length(other, counts, symbol) - (depth + 1) + 1, 0)
      )
  decreases end

  if end > 0 {
    first_leaves_cost(other, counts, depth, weight, end - 1)
    cases used_length(other, counts, end - 1) >= depth
  }
}
