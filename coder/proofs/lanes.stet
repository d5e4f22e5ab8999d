part of lanes

// Whether the run's lanes are on their courses, and its bounds are right.
spec fn Run.follows(self, reader: Reader, output: [u8], courses: [Course]) -> Bool {
  are_apart(courses, output.size)
    and @last_at + burst_bits == 8 * reader.stream.bytes.size
    and @last_to + line_size == output.size
    and (every k in 0..lane_count {
      @stop[k] == max((courses.get(k)?.limit else 0) - burst_bits, 0)
    })
    and are_on(reader, courses, output, @at, @to)
    and are_ready(reader, courses, output, @at, @to)
}

// The same, and each lane that last found a word is further on than it was in `start`.
spec fn Run.goes_on_from(
  self,
  start: Lanes,
  reader: Reader,
  output: [u8],
  courses: [Course],
) -> Bool {
  opaque

  claim if result { @follows(reader, output, courses) }

  @follows(reader, output, courses)
    and @stop == start.stop
    and every k in 0..lane_count { @at[k] >= start.at[k] + min(bits_used(@latest[k]), 1) }
}

proof fn goes_until_its_stop(run: Run, reader: Reader, output: [u8], courses: [Course]) {
  require run.follows(reader, output, courses)
  claim every k in 0..lane_count {
    run.is_going(k) == (k < courses.size and run.at[k] + burst_bits < courses[k].limit)
  }
}

// Whether each lane that's going has the bits that it's at.
spec fn Run.has_windows(self, windows: Row, reader: Reader) -> Bool {
  every k in 0..lane_count {
    if @is_going(k) { windows[k] == window_at(reader, Int(@at[k])) }
  }
}

// Whether the output has all that lane `k` will have read, once it has advanced by these.
spec fn Run.can_lane_advance(
  self,
  k: Int,
  start: u64,
  entry: Entry,
  place: u64,
  reader: Reader,
  output: [u8],
  course: Course,
) -> Bool {
  0 <= k < lane_count
    and if @is_going(k) {
      start >= @at[k]
        and is_set_to_go(
          course,
          reader,
          output,
          Int(start) + Int(bits_used(entry)),
          Int(place) + Int(symbol_count(entry)),
        )
    } else {
      is_set_to_go(course, reader, output, Int(@at[k]), Int(@to[k]))
    }
}

spec fn Run.can_advance(
  self,
  starts: Row,
  entries: Row,
  places: Row,
  reader: Reader,
  output: [u8],
  courses: [Course],
) -> Bool {
  opaque
  courses.size <= lane_count and every k, course in courses {
    @can_lane_advance(k, starts[k], entries[k], places[k], reader, output, course)
  }
}

spec fn Run.has_advanced(self, before: Run, starts: Row, entries: Row, places: Row) -> Bool {
  opaque
  self == Run { ..before, at: @at, to: @to, latest: @latest } and every k in 0..lane_count {
    if before.is_going(k) {
      @latest[k] == entries[k]
        and @at[k] == starts[k] + bits_used(entries[k])
        and @to[k] == places[k] + symbol_count(entries[k])
    } else {
      @latest[k] == 0 and @at[k] == before.at[k] and @to[k] == before.to[k]
    }
  }
}

// This is what carries each of the loops from one turn to the next.
proof fn keeps_going(
  run: Run,
  earlier: Run,
  starts: Row,
  entries: Row,
  places: Row,
  lanes: Lanes,
  reader: Reader,
  after: [u8],
  before: [u8],
  courses: [Course],
) {
  about earlier.goes_on_from(lanes, reader, before, courses),
    earlier.can_advance(starts, entries, places, reader, after, courses),
    run.has_advanced(earlier, starts, entries, places)

  require earlier.goes_on_from(lanes, reader, before, courses), after.size == before.size
  require earlier.can_advance(starts, entries, places, reader, after, courses),
    run.has_advanced(earlier, starts, entries, places)

  claim run.goes_on_from(lanes, reader, after, courses)
}

// Whether each lane has stored its value at its place, and nothing else has changed in its room.
spec fn are_stored(courses: [Course], after: [u8], before: [u8], places: Row, values: Row) -> Bool {
  courses.size <= lane_count
    and after.size == before.size
    and every k, course in courses { course.has_stored(after, before, Int(places[k]), values[k]) }
}

spec fn Run.has_places(self, places: Row, skipped: Row) -> Bool {
  every k in 0..lane_count {
    places[k] == if @is_going(k) { @to[k] + skipped[k] } else { @last_to }
  }
}

spec fn Burst.is_read(self, run: Run, reader: Reader) -> Bool {
  every k in 0..lane_count {
    if run.is_going(k) {
      is_burst(reader, Int(run.at[k]), @front[k], @front_total[k], @back[k], @total[k])
    }
  }
}

// Whether a lane at bit `at` reads the symbols in `front` and then those in `back`. The two totals
// are sums of entries.
spec fn is_burst(
  reader: Reader,
  at: Int,
  front: u64,
  front_total: u64,
  back: u64,
  total: u64,
) -> Bool {
  opaque

  claim if result {
    bits_used(front_total) <= bits_used(total) <= 54 and symbol_count(front_total) <= 8
  }

  middle = at + Int(bits_used(front_total))
  end = at + Int(bits_used(total))
  front_count = Int(symbol_count(front_total))
  count = Int(symbol_count(total))
  middle <= end <= at + 54
    and front_count <= 8
    and 0 <= count - front_count <= 8
    and reads_packed(reader.code, reader.stream, at, front, front_count, middle)
    and reads_packed(reader.code, reader.stream, middle, back, count - front_count, end)
    and if reader.style is :pairs {
      count <= 8
        and reads_packed(
          reader.code,
          reader.stream,
          at,
          with_symbols(front, front_total, back),
          count,
          end,
        )
    }
}

spec fn lookup(reader: Reader, window: u64) -> Entry {
  reader.table.entries[Int(first_index(window))]
}

spec fn window_at(reader: Reader, at: Int) -> u64 {
  bytes = reader.stream.bytes
  if 0 <= at and (at >> 3) + 8 <= bytes.size { bytes.load_be64(at >> 3) <<% (at & 7) } else { 0 }
}

proof fn four_lookups(
  reader: Reader,
  at: Int,
  window: u64,
  a: Entry,
  b: Entry,
  c: Entry,
  d: Entry,
) {
  spec front = with_symbols(symbols(a), a, symbols(b))
  spec back = with_symbols(symbols(c), c, symbols(d))
  spec second = window.rotate_left(Int(bits_used(a)))
  spec third = second.rotate_left(Int(bits_used(b)))
  spec fourth = third.rotate_left(Int(bits_used(c)))

  require 0 <= at <= reader.stream.bit_count - burst_bits, window == window_at(reader, at)
  require a == lookup(reader, window), b == lookup(reader, second), c == lookup(reader, third)
  require d == reader.table.entries[Int(next_index(fourth, c))]

  claim is_burst(reader, at, front, a +% b, back, a +% b +% c +% d)

  at_b = at + Int(bits_used(a))
  at_c = at_b + Int(bits_used(b))
  at_d = at_c + Int(bits_used(c))
  load_shows(reader.stream.bytes, at)
  looks_up(reader, at, window, 57)
  looks_up(reader, at_b, second, 45)
  looks_up(reader, at_c, third, 33)
  looks_up_last(reader, at_d, fourth, c)
  entries_make_a_burst(reader, at, a, b, c, d)
}

proof fn looks_up(reader: Reader, at: Int, window: u64, known: Int) {
  spec entry = lookup(reader, window)
  spec next = window.rotate_left(Int(bits_used(entry)))

  require table.lookup_bits <= known <= 57, 0 <= at <= reader.stream.bit_count - known
  require shows(window, reader.stream.bytes, at, known)

  claim is_entry(entry, reader.style.per_lookup(), table.lookup_bits)
  claim is_entry_at(entry, reader.code, reader.stream, at)
  claim shows(next, reader.stream.bytes, at + Int(bits_used(entry)), known - table.lookup_bits)
  claim if bits_used(entry) == 0 { next == window }

  first_lookup(reader.table, reader.code, reader.style.per_lookup(), reader.stream, at, window)
  shift_shows_rest(window, reader.stream.bytes, at, known, Int(bits_used(entry)))
}

proof fn looks_up_last(reader: Reader, at: Int, window: u64, before: Entry) {
  spec entry = reader.table.entries[Int(next_index(window, before))]

  require 0 <= at <= reader.stream.bit_count - 21, shows(window, reader.stream.bytes, at, 21)
  require bits_used(before) > 0 or before == lookup(reader, window)

  claim is_entry(entry, if bits_used(before) == 0 { 1 } else { reader.style.per_lookup() }, 18)
  claim is_entry_at(entry, reader.code, reader.stream, at)

  most = reader.style.per_lookup()
  if bits_used(before) == 0 {
    second_lookup(reader.table, reader.code, most, reader.stream, at, window)
  } else {
    first_lookup(reader.table, reader.code, most, reader.stream, at, window)
  }
}

proof fn entries_make_a_burst(reader: Reader, at: Int, a: Entry, b: Entry, c: Entry, d: Entry) {
  spec front = with_symbols(symbols(a), a, symbols(b))
  spec back = with_symbols(symbols(c), c, symbols(d))
  spec at_b = at + Int(bits_used(a))
  spec at_c = at_b + Int(bits_used(b))
  spec at_d = at_c + Int(bits_used(c))
  spec most = reader.style.per_lookup()

  require are_entries(a, b, c, d, most)
  require is_entry_at(a, reader.code, reader.stream, at),
    is_entry_at(b, reader.code, reader.stream, at_b)
  require is_entry_at(c, reader.code, reader.stream, at_c),
    is_entry_at(d, reader.code, reader.stream, at_d)

  claim is_burst(reader, at, front, a +% b, back, a +% b +% c +% d)

  end = at_d + Int(bits_used(d))
  back_count = Int(symbol_count(c) + symbol_count(d))
  entries_add_up(a, b, c, d, most)
  entries_join(a, b)
  entries_join(c, d)
  reads_joined(
    reader.code,
    reader.stream,
    at,
    symbols(a),
    a,
    at_b,
    symbols(b),
    Int(symbol_count(b)),
    at_c,
  )
  reads_joined(
    reader.code,
    reader.stream,
    at_c,
    symbols(c),
    c,
    at_d,
    symbols(d),
    Int(symbol_count(d)),
    end,
  )
  if reader.style is :pairs {
    reads_joined(reader.code, reader.stream, at, front, a +% b, at_c, back, back_count, end)
  }
}

// After a lookup that finds no word, the only one that can is the last, and it finds one at most.
spec fn are_entries(a: Entry, b: Entry, c: Entry, d: Entry, most: Int) -> Bool {
  opaque
  1 <= most <= 4
    and is_entry(a, most, 12)
    and is_entry(b, most, 12)
    and is_entry(c, most, 12)
    and is_entry(d, if bits_used(c) == 0 { 1 } else { most }, 18)
    and (bits_used(a) > 0 or bits_used(b) == 0)
    and (bits_used(b) > 0 or bits_used(c) == 0)
}

spec fn is_clear(number: u64, first: Int, count: Int) -> Bool {
  every i in first..first + count { byte_in(number, i) == 0 }
}

// Whether `count` later symbols can be put after the earlier ones with no bits in the way.
spec fn can_join(earlier: u64, entry: Entry, later: u64, count: Int) -> Bool {
  opaque
  symbol_bits(entry) == 8 * symbol_count(entry)
    and symbol_count(entry) <= 4
    and 0 <= count <= 4
    and is_clear(later, 4, 4)
    and is_clear(earlier, Int(symbol_count(entry)), count)
}

proof fn entries_add_up(a: Entry, b: Entry, c: Entry, d: Entry, most: Int) {
  spec total = a +% b +% c +% d

  require are_entries(a, b, c, d, most)

  claim bits_used(a +% b) == bits_used(a) + bits_used(b)
  claim symbol_count(a +% b) == symbol_count(a) + symbol_count(b)
  claim bits_used(total) == bits_used(a +% b) + bits_used(c) + bits_used(d), bits_used(total) <= 54
  claim symbol_count(total) == symbol_count(a +% b) + symbol_count(c) + symbol_count(d)
  claim symbol_count(a +% b) <= 2 * most, symbol_count(c) + symbol_count(d) <= 2 * most
  claim symbol_bits(a +% b) == 8 * symbol_count(a +% b) or most > 2
}

// The only stray bits in an entry are a link, in place of its second symbol.
proof fn entries_join(a: Entry, b: Entry) {
  spec both = with_symbols(symbols(a), a, symbols(b))
  spec count = Int(symbol_count(a) + symbol_count(b))

  require is_entry(a, 4, 18), is_entry(b, 4, 18), symbol_count(a) > 0 or symbol_count(b) <= 1

  claim can_join(symbols(a), a, symbols(b), Int(symbol_count(b)))
  claim if symbol_count(a) <= 2 and symbol_count(b) <= 2 { is_clear(both, 4, 4) }
  claim if symbol_count(a) > 0 and symbol_count(b) > 0 { is_clear(both, count, 4) }
  claim if symbol_count(b) == 0 { is_clear(both, count, 1) }

  entry_is_clear(a)
  entry_is_clear(b)
  prove every i in 0..8 {
    byte_in(both, i)
      == byte_in(symbols(a), i) | byte_in(symbols(b), (i + 8 - Int(symbol_count(a))) % 8)
  } by {
    rotation_moves_bytes(symbols(a), symbols(b), Int(symbol_count(a)), i)
  }
}

proof fn entry_is_clear(entry: Entry) {
  require is_entry(entry, 4, 18)
  claim every i in Int(symbol_count(entry))..8 {
    byte_in(symbols(entry), i) == 0 or (i == 1 and symbol_count(entry) == 0)
  }
}

proof fn rotation_moves_bytes(earlier: u64, later: u64, by: Int, i: Int) {
  require 0 <= by <= 4, 0 <= i < 8
  claim byte_in(earlier | later.rotate_left(8 * by), i)
    == byte_in(earlier, i) | byte_in(later, (i + 8 - by) % 8)
}

proof fn reads_joined(
  code: Code,
  stream: Stream,
  at: Int,
  earlier: u64,
  entry: Entry,
  middle: Int,
  later: u64,
  count: Int,
  end: Int,
) {
  spec first_count = Int(symbol_count(entry))

  require can_join(earlier, entry, later, count)
  require reads_packed(code, stream, at, earlier, first_count, middle)
  require reads_packed(code, stream, middle, later, count, end)

  claim reads_packed(
    code,
    stream,
    at,
    with_symbols(earlier, entry, later),
    first_count + count,
    end,
  )

  goes_on(code, stream, at, first_count, middle, count)
  prove every i in 0..first_count + count {
    symbol_after(code, stream, at, i) == byte_in(with_symbols(earlier, entry, later), i)
  } by {
    joined_has_bytes(earlier, entry, later, count, i)
    if i >= first_count {
      goes_on(code, stream, at, first_count, middle, i - first_count)
    }
  }
}

proof fn joined_has_bytes(earlier: u64, entry: Entry, later: u64, count: Int, i: Int) {
  spec first_count = Int(symbol_count(entry))

  require can_join(earlier, entry, later, count), 0 <= i < first_count + count

  claim byte_in(with_symbols(earlier, entry, later), i)
    == if i < first_count { byte_in(earlier, i) } else { byte_in(later, i - first_count) }

  rotation_moves_bytes(earlier, later, first_count, i)
}

proof fn stores_whole(
  burst: Burst,
  run: Run,
  reader: Reader,
  after: [u8],
  before: [u8],
  courses: [Course],
  places: Row,
  whole: Row,
) {
  require reader.style is :pairs, run.follows(reader, before, courses), burst.is_read(run, reader)
  require run.has_places(places, zeros), are_stored(courses, after, before, places, whole)
  require every k in 0..lane_count {
    whole[k] == with_symbols(burst.front[k], burst.front_total[k], burst.back[k])
  }

  claim run.can_advance(run.at, burst.total, run.to, reader, after, courses)

  (code, stream) = (reader.code, reader.stream)
  prove every k, course in courses {
    run.can_lane_advance(k, run.at[k], burst.total[k], run.to[k], reader, after, course)
  } by {
    (at, to, total) = (Int(run.at[k]), Int(run.to[k]), burst.total[k])
    if run.is_going(k) {
      advances_by_store(
        course,
        code,
        stream,
        after,
        before,
        at,
        to,
        whole[k],
        Int(symbol_count(total)),
        at + Int(bits_used(total)),
      )
    }
  }
}

// The output is `between` after the first of the two stores.
proof fn stores_halves(
  burst: Burst,
  run: Run,
  reader: Reader,
  after: [u8],
  between: [u8],
  before: [u8],
  courses: [Course],
  places: Row,
  later: Row,
  counts: Row,
) {
  require reader.style is :fours, run.follows(reader, before, courses), burst.is_read(run, reader)
  require run.has_places(places, zeros), are_stored(courses, between, before, places, burst.front)
  require run.has_places(later, counts), are_stored(courses, after, between, later, burst.back)
  require every k in 0..lane_count { counts[k] == symbol_count(burst.front_total[k]) }
  claim run.can_advance(run.at, burst.total, run.to, reader, after, courses)

  (code, stream) = (reader.code, reader.stream)
  goes_until_its_stop(run, reader, before, courses)
  prove every k, course in courses {
    run.can_lane_advance(k, run.at[k], burst.total[k], run.to[k], reader, after, course)
  } by {
    (at, to, count) = (Int(run.at[k]), Int(run.to[k]), Int(counts[k]))
    (middle, end) = (at + Int(bits_used(burst.front_total[k])), at + Int(bits_used(burst.total[k])))
    if run.is_going(k) {
      rest = Int(symbol_count(burst.total[k])) - count
      advances_by_store(
        course,
        code,
        stream,
        between,
        before,
        at,
        to,
        burst.front[k],
        count,
        middle,
      )
      advances_by_store(
        course,
        code,
        stream,
        after,
        between,
        middle,
        to + count,
        burst.back[k],
        rest,
        end,
      )
    } else {
      is_undisturbed(course, code, stream, between, before, at, to)
    }
  }
}

// Each store is in its own lane's room.
proof fn burst_has_room(burst: Burst, run: Run, reader: Reader, output: [u8], courses: [Course]) {
  require run.follows(reader, output, courses), burst.is_read(run, reader)
  claim every k in 0..lane_count {
    if run.is_going(k) {
      k < courses.size
        and courses[k].first <= run.to[k]
        and run.to[k] + symbol_count(burst.front_total[k]) <= courses[k].end - 8
    }
  }
}

pub spec fn is_set_to_go(course: Course, reader: Reader, output: [u8], at: Int, to: Int) -> Bool {
  course.is_followed(reader.code, reader.stream, output, at, to)
    and is_ready(reader, output, at, to, course.end)
}

// Whether a lane has got to bit `at` by a streak, and `entry` is for what follows.
spec fn is_streak(
  course: Course,
  reader: Reader,
  common: Word,
  output: [u8],
  at: Int,
  to: Int,
  entry: Entry,
) -> Bool {
  opaque

  claim if result { course.first <= to <= course.end - 8 }

  is_set_to_go(course, reader, output, at, to)
    and at + table.lookup_bits <= course.limit
    and is_entry(entry, 1, table.lookup_bits)
    and is_entry_at(entry, reader.code, reader.stream, at)
    and (bits_used(entry) > 0 or reader.code.word_at(reader.stream, at) != common)
}

spec fn streak_in(window: u64, common: Word) -> Int {
  min(
    (window ^ if common.bits == 0 { u64(0) } else { u64.max_value() }).leading_zeros(),
    max_streak,
  )
}

proof fn reads_streak(reader: Reader, common: Word, at: Int, window: u64, count: Int) {
  require reader.style == :streaks(common), 0 <= at <= reader.stream.bit_count - burst_bits
  require shows(window, reader.stream.bytes, at, 57), 0 <= count <= streak_in(window, common)
  claim position_after(reader.code, reader.stream, at, count) == at + count
  claim every i in 0..count {
    symbol_after(reader.code, reader.stream, at, i) == common.symbol
  }

  claim if count > 0 { reader.code.word_at(reader.stream, at) == common }
  decreases count

  if count > 0 {
    last = count - 1
    reads_streak(reader, common, at, window, last)
    shift_shows_rest(window, reader.stream.bytes, at, 57, last)
    streak_has_word(window, common, last)
    window_has_word(common, reader.stream, at + last, window <<% last, 57 - last)
    word_is_found(reader.code, reader.stream, at + last, common)
  }
}

proof fn streak_has_word(window: u64, common: Word, i: Int) {
  require common.length == 1, 0 <= i < streak_in(window, common)
  claim common.begins(window <<% i)

  // The streak's bits are the leading zeros of this number.
  differing = if common.bits == 0 { window } else { window ^ u64.max_value() }
  prove differing >> (63 - i) == 0
}

proof fn passes_streak(
  course: Course,
  reader: Reader,
  common: Word,
  output: [u8],
  at: Int,
  to: Int,
  window: u64,
  streak: Int,
) {
  require reader.style == :streaks(common), is_set_to_go(course, reader, output, at, to)
  require 0 <= at,
    at + burst_bits < course.limit,
    window == window_at(reader, at),
    streak == streak_in(window, common)
  claim is_streak(
    course,
    reader,
    common,
    output,
    at + streak,
    to + streak,
    lookup(reader, window <<% streak),
  )

  load_shows(reader.stream.bytes, at)
  reads_streak(reader, common, at, window, streak)
  advances(course, reader.code, reader.stream, output, at, to, streak, at + streak)
  shift_shows_rest(window, reader.stream.bytes, at, 57, streak)
  first_lookup(reader.table, reader.code, 1, reader.stream, at + streak, window <<% streak)
}

// Whether each lane that's going has this streak, and then the entry's word.
spec fn Run.has_streaks(
  self,
  streak: Row,
  entries: Row,
  reader: Reader,
  common: Word,
  output: [u8],
  courses: [Course],
) -> Bool {
  every k in 0..lane_count {
    if @is_going(k) {
      k < courses.size
        and is_streak(
          courses[k],
          reader,
          common,
          output,
          Int(@at[k]) + Int(streak[k]),
          Int(@to[k]) + Int(streak[k]),
          entries[k],
        )
    }
  }
}

proof fn passes_streaks(
  run: Run,
  windows: Row,
  streak: Row,
  entries: Row,
  reader: Reader,
  common: Word,
  output: [u8],
  courses: [Course],
) {
  require reader.style == :streaks(common),
    run.follows(reader, output, courses),
    run.has_windows(windows, reader)
  require every k in 0..lane_count {
    streak[k] == streak_in(windows[k], common)
      and entries[k] == lookup(reader, windows[k] <<% Int(streak[k]))
  }

  claim run.has_streaks(streak, entries, reader, common, output, courses)

  prove every k, course in courses {
    if run.is_going(k) {
      is_streak(
        course,
        reader,
        common,
        output,
        Int(run.at[k]) + Int(streak[k]),
        Int(run.to[k]) + Int(streak[k]),
        entries[k],
      )
    }
  } by {
    passes_streak(
      course,
      reader,
      common,
      output,
      Int(run.at[k]),
      Int(run.to[k]),
      windows[k],
      Int(streak[k]),
    )
  }
}

proof fn stores_words(
  run: Run,
  streak: Row,
  starts: Row,
  entries: Row,
  places: Row,
  stored: Row,
  reader: Reader,
  common: Word,
  after: [u8],
  before: [u8],
  courses: [Course],
) {
  require reader.style == :streaks(common), run.follows(reader, before, courses)
  require run.has_streaks(streak, entries, reader, common, before, courses)
  require every k in 0..lane_count {
    if run.is_going(k) { starts[k] == run.at[k] + streak[k] }
  }

  require run.has_places(places, streak), are_stored(courses, after, before, places, stored)
  require every k in 0..lane_count {
    stored[k] == (symbols(entries[k]) & 0xFF) | padding_of(common.symbol)
  }

  claim run.can_advance(starts, entries, places, reader, after, courses)

  prove every k, course in courses {
    run.can_lane_advance(k, starts[k], entries[k], places[k], reader, after, course)
  } by {
    if run.is_going(k) {
      stores_word(
        course,
        reader,
        common,
        after,
        before,
        Int(run.at[k]) + Int(streak[k]),
        Int(places[k]),
        entries[k],
      )
    }
  }
}

proof fn stores_word(
  course: Course,
  reader: Reader,
  common: Word,
  after: [u8],
  before: [u8],
  at: Int,
  to: Int,
  entry: Entry,
) {
  spec found = (symbols(entry) & 0xFF) | (u64(common.symbol) * 0x0101_0101_0101_0100)
  spec count = Int(symbol_count(entry))
  spec end = at + Int(bits_used(entry))

  require reader.style == :streaks(common), is_streak(course, reader, common, before, at, to, entry)
  require course.has_stored(after, before, to, found)

  claim is_set_to_go(course, reader, after, end, to + count)

  prove byte_in(found, 0) == byte_in(symbols(entry), 0)
  prove every i in 1..8 { byte_in(found, i) == common.symbol }
  advances_by_store(course, reader.code, reader.stream, after, before, at, to, found, count, end)
}

proof fn stores_all_found(
  run: Run,
  windows: Row,
  found: Row,
  places: Row,
  stored: Row,
  padding: u64,
  reader: Reader,
  after: [u8],
  before: [u8],
  courses: [Course],
) {
  require run.follows(reader, before, courses), run.has_windows(windows, reader)
  require padding == if reader.style is :streaks(common) { padding_of(common.symbol) } else { 0 }
  require are_stored(courses, after, before, places, stored)
  require every k in 0..lane_count {
    is_found_in(found[k], reader.code, windows[k])
      and stored[k] == symbols(found[k]) | padding
      and places[k] == if run.is_going(k) and found[k] != 0 { run.to[k] } else { run.last_to }
  }

  claim run.can_advance(run.at, found, run.to, reader, after, courses)

  prove every k, course in courses {
    run.can_lane_advance(k, run.at[k], found[k], run.to[k], reader, after, course)
  } by {
    (at, to) = (Int(run.at[k]), Int(run.to[k]))
    if run.is_going(k) and found[k] != 0 {
      stores_found(course, reader, after, before, at, to, found[k], padding)
    }
  }
}

proof fn stores_found(
  course: Course,
  reader: Reader,
  after: [u8],
  before: [u8],
  at: Int,
  to: Int,
  found: Entry,
  padding: u64,
) {
  spec stored = symbols(found) | padding
  spec end = at + Int(bits_used(found))

  require is_set_to_go(course, reader, before, at, to), 0 <= at, at + burst_bits < course.limit
  require found != 0, is_found_in(found, reader.code, window_at(reader, at))
  require padding == if reader.style is :streaks(common) { padding_of(common.symbol) } else { 0 }
  require course.has_stored(after, before, to, stored)

  claim is_set_to_go(course, reader, after, end, to + 1) and symbol_count(found) == 1

  load_shows(reader.stream.bytes, at)
  if reader.code.word_in(window_at(reader, at)) is some(word) {
    window_has_word(word, reader.stream, at, window_at(reader, at), 57)
    word_is_found(reader.code, reader.stream, at, word)
  }

  prove byte_in(stored, 0) == symbols(found)
  if reader.style is :streaks(common) {
    prove every i in 1..8 { byte_in(stored, i) == common.symbol }
  }

  // So the store has the next word's symbol, and then only what a streak needs to be there.
  advances_by_store(course, reader.code, reader.stream, after, before, at, to, stored, 1, end)
}

// A lane's new place and room leave the others as they were.
pub proof fn one_lane_moves(
  lanes: Lanes,
  before: Lanes,
  reader: Reader,
  output: [u8],
  old_output: [u8],
  courses: [Course],
  k: Int,
  start: Int,
) {
  require before.follow(reader, old_output, courses), 0 <= k < courses.size
  require lanes.limit == before.limit
  require every j in 0..lane_count {
    j == k or (lanes.at[j] == before.at[j] and lanes.to[j] == before.to[j])
  }

  require is_same_outside(output, old_output, courses[k].first, courses[k].end)
  require is_set_to_go(
    Course { ..courses[k], start },
    reader,
    output,
    Int(lanes.at[k]),
    Int(lanes.to[k]),
  )
  claim lanes.follow(reader, output, courses.with_item_at(k, Course { ..courses[k], start }))
}
