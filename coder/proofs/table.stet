part of table

spec fn appended(entry: Entry, word: Word) -> Entry {
  opaque
  entry +% u64(word.length) +% (8 << 8) +% ((u64(word.symbol) <<% 16) <<% Int(symbol_bits(entry)))
}

proof fn append_adds(entry: Entry, word: Word, most_symbols: Int) {
  spec longer = appended(entry, word)

  require most_symbols <= 3,
    is_entry(entry, most_symbols, lookup_bits),
    entry == 0 or bits_used(entry) > 0
  require word.length <= lookup_bits + extra_bits

  claim bits_used(longer) == bits_used(entry) + word.length
  claim symbol_count(longer) == symbol_count(entry) + 1
  claim is_entry(longer, most_symbols + 1, Int(bits_used(entry)) + word.length)
  claim every i in 0..4 {
    if i <= symbol_count(entry) {
      byte_in(symbols(longer), i)
        == if i < symbol_count(entry) { byte_in(symbols(entry), i) } else { word.symbol }
    }
  }
}

// The entry with as many as `more` of the words at the top of a window added, while they fit.
spec fn extended(code: Code, entry: Entry, window: u64, more: Int) -> Entry {
  opaque

  decreases more

  if more > 0
      and code.word_in(window) is some(word)
      and bits_used(entry) + word.length <= lookup_bits {
    extended(code, appended(entry, word), window <<% word.length, more - 1)
  } else {
    entry
  }
}

// The same, but it's `other` if not even one word fits.
spec fn filled(code: Code, entry: Entry, window: u64, more: Int, other: Entry) -> Entry {
  if code.word_in(window) is some(word) and bits_used(entry) + word.length <= lookup_bits {
    extended(code, appended(entry, word), window <<% word.length, more - 1)
  } else {
    other
  }
}

// How many entries begin with the words in `entry`, and which of those is for a window that follows
// them.
spec fn size_after(entry: Entry) -> Int { first_size >> Int(bits_used(entry)) }

spec fn place_of(window: u64, entry: Entry) -> Int {
  opaque

  claim if bits_used(entry) <= lookup_bits { 0 <= result < size_after(entry) }

  Int(first_index(window) >> Int(bits_used(entry)))
}

spec fn are_short_words(shortest_first: [Word], code: Code) -> Bool {
  (every word in shortest_first { code.words.has(word) })
    and (every word in code.words { word.length > lookup_bits or shortest_first.has(word) })
    and every j in 0..shortest_first.size {
      every i in 0..j { shortest_first[i].length <= shortest_first[j].length }
    }
}

// Whether the entries for these words have been filled, and the rest left alone.
spec fn has_added(
  entries: [Entry],
  start: [Entry],
  code: Code,
  entry: Entry,
  more: Int,
  words: [Word],
) -> Bool {
  bits_used(entry) <= lookup_bits
    and entries.size == size_after(entry)
    and start.size == entries.size
    and every window: u64 {
      entries[place_of(window, entry)]
        == if code.word_in(window) is some(word) and words.has(word) {
          filled(code, entry, window, more, start[place_of(window, entry)])
        } else {
          start[place_of(window, entry)]
        }
    }
}

spec fn part_size(entry: Entry, word: Word) -> Int { size_after(entry) >> word.length }
spec fn part_start(entry: Entry, word: Word) -> Int { Int(word.bits) * part_size(entry, word) }

proof fn part_fits(entry: Entry, word: Word) {
  require bits_used(entry) + word.length <= lookup_bits
  claim 0 <= part_start(entry, word) <= size_after(entry) - part_size(entry, word)
  claim part_size(entry, word) == first_size >> (Int(bits_used(entry)) + word.length)
}

// A word's part of the entries is for just the windows that it begins.
proof fn part_has_windows(entry: Entry, longer: Entry, word: Word, window: u64) {
  spec within = place_of(window, entry) - part_start(entry, word)

  require bits_used(longer) == bits_used(entry) + word.length, bits_used(longer) <= lookup_bits

  claim word.begins(window) == (0 <= within < part_size(entry, word))
  claim if word.begins(window) { within == place_of(window <<% word.length, longer) }

  prove part_start(entry, word) == Int(word.bits <<% (lookup_bits - Int(bits_used(longer))))
}

proof fn adds_a_word(
  entries: [Entry],
  before: [Entry],
  start: [Entry],
  part: [Entry],
  code: Code,
  entry: Entry,
  more: Int,
  words: [Word],
  word: Word,
) {
  spec longer = appended(entry, word)
  spec first = part_start(entry, word)

  require has_added(before, start, code, entry, more, words), code.words.has(word)
  require bits_used(longer) == bits_used(entry) + word.length, bits_used(longer) <= lookup_bits
  require entries.size == before.size,
    part.size == part_size(entry, word),
    part.size == size_after(longer)
  require every i in 0..entries.size {
    entries[i] == if first <= i < first + part.size { part[i - first] } else { before[i] }
  }

  require every window: u64 {
    part[place_of(window, longer)] == extended(code, longer, window, more - 1)
  }

  claim has_added(entries, start, code, entry, more, words + [word])

  prove every window: u64 {
    entries[place_of(window, entry)]
      == if code.word_in(window) == word {
        extended(code, longer, window <<% word.length, more - 1)
      } else {
        before[place_of(window, entry)]
      }
  } by {
    part_has_windows(entry, longer, word, window)
    word_is_in(code, word, window)
  }
}

spec fn is_link(entry: Entry) -> Bool {
  entry == link_in(entry) << 24 and empty_second <= link_in(entry) < second_count
}

spec fn link_in(entry: Entry) -> Int { Int(entry >> 24) }

spec fn has_words_for(entries: [Entry], code: Code, most_symbols: Int, window: u64) -> Bool {
  plain = extended(code, 0, window, most_symbols)
  entries.size == 2 * first_size
    and if bits_used(plain) > 0 {
      entries[Int(first_index(window))] == plain
    } else {
      is_link(entries[Int(first_index(window))])
    }
}

spec fn has_short_words(entries: [Entry], code: Code, most_symbols: Int) -> Bool {
  opaque
  1 <= most_symbols <= 4
    and every window: u64 { has_words_for(entries, code, most_symbols, window) }
}

proof fn extended_grows(code: Code, entry: Entry, window: u64, more: Int) {
  require more >= 0, is_entry(entry, 4 - more, lookup_bits), entry == 0 or bits_used(entry) > 0
  claim bits_used(extended(code, entry, window, more)) >= bits_used(entry)
  decreases more

  if more > 0
      and code.word_in(window) is some(word)
      and bits_used(entry) + word.length <= lookup_bits {
    append_adds(entry, word, 4 - more)
    extended_grows(code, appended(entry, word), window <<% word.length, more - 1)
  }
}

proof fn first_entry_is_right(code: Code, window: u64, most_symbols: Int) {
  require 1 <= most_symbols <= 4
  claim (bits_used(extended(code, 0, window, most_symbols)) > 0)
    == (code.word_in(window) is some(word) and word.length <= lookup_bits)
  claim extended(code, 0, window, most_symbols) == filled(code, 0, window, most_symbols, 0)

  unfold extended(code, 0, window, most_symbols)
  if code.word_in(window) is some(word) and word.length <= lookup_bits {
    append_adds(0, word, 0)
    extended_grows(code, appended(0, word), window <<% word.length, most_symbols - 1)
  }
}

spec fn is_no_wrong_word(entry: Entry, code: Code, window: u64) -> Bool {
  entry == 0
    or (code.word_in(window) is some(word)
      and word.length <= lookup_bits + extra_bits
      and entry == appended(0, word))
}

spec fn has_no_wrong_word(entries: [Entry], code: Code) -> Bool {
  opaque
  entries.size == 2 * first_size and every window: u64 {
    if bits_used(entries[Int(first_index(window))]) == 0 {
      is_no_wrong_word(
        entries[second_index(window, entries[Int(first_index(window))])],
        code,
        window,
      )
    }
  }
}

spec fn second_index(window: u64, link: Entry) -> Int {
  opaque

  claim 0 <= result < 2 * first_size
  claim if is_link(link) { result / second_size == link_in(link) }

  Int(next_index(window, link))
}

// Whether the second tables up to number `last` each have one link at most, and the rest have no
// links and no words. The empty one has no words, and any number of links.
spec fn is_linked(entries: [Entry], last: Int) -> Bool {
  opaque
  entries.size == 2 * first_size
    and (every i in first_size..2 * first_size {
      empty_second < i / second_size <= last or entries[i] == 0
    })
    and (every i in 0..first_size {
      bits_used(entries[i]) > 0 or (is_link(entries[i]) and link_in(entries[i]) <= last)
    })
    and every i in 0..first_size {
      every j in 0..first_size {
        if entries[i] == entries[j] and bits_used(entries[i]) == 0 {
          i == j or link_in(entries[i]) == empty_second
        }
      }
    }
}

proof fn starts_linked(entries: [Entry], firsts: [Entry], code: Code, most_symbols: Int) {
  spec no_words = u64(empty_second << 24)

  require 1 <= most_symbols <= 4, entries.size == 2 * first_size, firsts == entries[..first_size]
  require every i in first_size..2 * first_size { entries[i] == 0 }
  require every window: u64 {
    firsts[place_of(window, 0)] == filled(code, 0, window, most_symbols, no_words)
  }

  claim has_short_words(entries, code, most_symbols), is_linked(entries, empty_second)

  prove every window: u64 {
    has_words_for(entries, code, most_symbols, window)
      and (bits_used(entries[Int(first_index(window))]) > 0
        or entries[Int(first_index(window))] == no_words)
  } by {
    first_entry_is_right(code, window, most_symbols)
  }

  prove every i in 0..first_size { bits_used(entries[i]) > 0 or entries[i] == no_words } by {
    window = u64(i) << (64 - lookup_bits)
    prove first_index(window) == i
  }
}

proof fn starts_with_no_wrong_word(entries: [Entry], code: Code) {
  require is_linked(entries, empty_second)
  claim has_no_wrong_word(entries, code)
}

proof fn long_word_has_a_link(
  entries: [Entry],
  code: Code,
  most_symbols: Int,
  last: Int,
  word: Word,
) {
  require has_short_words(entries, code, most_symbols), is_linked(entries, last)
  require code.words.has(word), word.length > lookup_bits
  claim entries.size == 2 * first_size and is_link(entries[Int(first_index(word.aligned()))])

  word_is_in(code, word, word.aligned())
  prove has_words_for(entries, code, most_symbols, word.aligned())
}

proof fn adds_a_link(
  entries: [Entry],
  before: [Entry],
  code: Code,
  most_symbols: Int,
  second: Int,
  first: Int,
) {
  require empty_second < second < second_count,
    0 <= first < first_size,
    before.size == 2 * first_size
  require has_short_words(before, code, most_symbols),
    has_no_wrong_word(before, code),
    is_linked(before, second - 1)
  require is_link(before[first]), entries == before.with_item_at(first, u64(second) << 24)
  claim has_short_words(entries, code, most_symbols),
    has_no_wrong_word(entries, code),
    is_linked(entries, second)
}

proof fn adds_a_long_word(
  entries: [Entry],
  before: [Entry],
  code: Code,
  most_symbols: Int,
  last: Int,
  word: Word,
) {
  require before.size == 2 * first_size, entries.size == before.size
  require has_short_words(before, code, most_symbols),
    has_no_wrong_word(before, code),
    is_linked(before, last)
  require code.words.has(word), lookup_bits < word.length <= lookup_bits + extra_bits
  require is_link(link_for(before, word)), link_in(link_for(before, word)) > empty_second
  require every i in 0..entries.size {
    entries[i]
      == if is_in_run(i, link_for(before, word), word) { appended(0, word) } else { before[i] }
  }

  claim has_short_words(entries, code, most_symbols),
    has_no_wrong_word(entries, code),
    is_linked(entries, last)

  link = link_for(before, word)

  prove every window: u64 {
    if bits_used(before[Int(first_index(window))]) == 0 {
      is_no_wrong_word(
        entries[second_index(window, before[Int(first_index(window))])],
        code,
        window,
      )
    }
  } by {
    own = before[Int(first_index(window))]
    if is_in_run(second_index(window, own), link, word) { word_is_in(code, word, window) }
  }
}

spec fn link_for(entries: [Entry], word: Word) -> Entry {
  entries.get(Int(first_index(word.aligned()))) else 0
}

// Whether an index is one of those that a long word fills.
spec fn is_in_run(i: Int, link: Entry, word: Word) -> Bool {
  word.length <= lookup_bits + extra_bits
    and 0 <= i - second_index(word.aligned(), link) < 1 << (lookup_bits + extra_bits - word.length)
}

// `window` shows the stream after the words in `entry`.
proof fn append_is_read(
  code: Code,
  stream: Stream,
  at: Int,
  entry: Entry,
  window: u64,
  most_bits: Int,
  word: Word,
  most_symbols: Int,
) {
  spec used = Int(bits_used(entry))

  require most_symbols <= 3, is_entry(entry, most_symbols, lookup_bits), entry == 0 or used > 0
  require is_entry_at(entry, code, stream, at), 0 <= at <= stream.bit_count - most_bits
  require most_bits <= lookup_bits + extra_bits,
    shows(window, stream.bytes, at + used, most_bits - used)
  require code.word_in(window) == word, used + word.length <= most_bits

  claim is_entry(appended(entry, word), most_symbols + 1, most_bits)
  claim is_entry_at(appended(entry, word), code, stream, at)

  append_adds(entry, word, most_symbols)
  window_has_word(word, stream, at + used, window, most_bits - used)
  word_is_found(code, stream, at + used, word)
}

proof fn extended_is_read(
  code: Code,
  stream: Stream,
  at: Int,
  entry: Entry,
  window: u64,
  more: Int,
  so_far: Int,
) {
  spec used = Int(bits_used(entry))

  require more >= 0,
    so_far + more <= 4,
    is_entry(entry, so_far, lookup_bits),
    entry == 0 or used > 0
  require is_entry_at(entry, code, stream, at), 0 <= at <= stream.bit_count - lookup_bits
  require shows(window, stream.bytes, at + used, lookup_bits - used)

  claim is_entry(extended(code, entry, window, more), so_far + more, lookup_bits)
  claim is_entry_at(extended(code, entry, window, more), code, stream, at)

  decreases more

  if more > 0 and code.word_in(window) is some(word) and used + word.length <= lookup_bits {
    append_is_read(code, stream, at, entry, window, lookup_bits, word, so_far)
    shift_shows_rest(window, stream.bytes, at + used, lookup_bits - used, word.length)
    extended_is_read(
      code,
      stream,
      at,
      appended(entry, word),
      window <<% word.length,
      more - 1,
      so_far + 1,
    )
  }
}
