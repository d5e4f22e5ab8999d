// Makes many readings of a stream side by side, one in each lane of a few vectors.
//
// Each loop over the lanes becomes a few vector instructions, but a store only does if it has no
// guard. So after any change, see in `stet asm Lanes.read_words` that its scatters are still there,
// and the same for `Lanes.search_words`.

part proofs/lanes

import cpu/simd
import cpu/simd512
import ./bits { byte_in, load_shows, shift_shows_rest, shows }
import ./code { Code, Word, window_has_word, word_is_found }
import ./course { Course, advances, advances_by_store, is_undisturbed }
import ./dictionary { is_found_in }
import ./reading { goes_on, position_after, reads_packed, symbol_after }
import ./reader { Lane, Reader, burst_bits, is_same_outside }
import ./stream { Stream }
import ./table {
  Entry, Table, bits_used, first_index, first_lookup, is_entry, is_entry_at, next_index,
  second_lookup, symbol_bits, symbol_count, symbols,
}

// Each lookup has to wait for the one before it, so it takes this many to keep a core busy.
pub const lane_count = 32

// A run is how far the lanes go before anyone looks at whether one has stalled.
const bursts_per_run = 8
pub const typical_run_bits = 40 * bursts_per_run

// If no more lanes than this are at long words, it's quicker to read those one at a time than to
// have every lane search.
const few_long_words = 4

// A run may end in this many searches, beside which its stalled lookups cost little.
const searches_per_run = 256

// A window has 57 bits, and the word after a streak takes a lookup.
const max_streak = 57 - table.lookup_bits

pub const line_size = 64

// How many bytes ahead of a lane its memory is fetched. There are too many lanes for the processor
// to do that by itself.
const lead = 4 * line_size

// A number for each lane.
type Row = [u64; lane_count]

const zeros: Row = [0; lane_count]

inline fn row_of(value: fn(Int) -> u64) -> Row {
  var row = zeros
  for k in 0..lane_count { row[k] = value(k) }
  row
}

// A set of lanes, with a bit for each.
pub type LaneSet = u32

inline fn lanes_where(test: fn(Int) -> Bool) -> LaneSet {
  claim every k in 0..lane_count { has_bit32(result, k) == test(k) }

  var found: LaneSet = 0
  for k in 0..lane_count {
    found |= if test(k) { u32(1) << k } else { 0 }
  }

  found
}

// Lane `k` is item `k` of each field. It goes on until it's at its `stop` or past it, which is a
// burst before its limit.
pub type Lanes { pub readonly at: Row, pub readonly to: Row, stop: Row, pub readonly limit: Row }
  claim every k in 0..lane_count { @stop[k] == max(Int(@limit[k]) - burst_bits, 0) }

// Whether there's a lane on each course, and the rest are idle. No two courses share any room, and
// none has the output's last line.
pub spec fn Lanes.follow(self, reader: Reader, output: [u8], courses: [Course]) -> Bool {
  are_apart(courses, output.size)
    and (every k in 0..lane_count { @limit[k] == (courses.get(k)?.limit else 0) })
    and are_on(reader, courses, output, @at, @to)
    and are_ready(reader, courses, output, @at, @to)
}

pub spec fn are_apart(courses: [Course], size: Int) -> Bool {
  courses.size <= lane_count and size >= line_size and every j, course in courses {
    0 <= course.first <= course.end <= size - line_size
      and every i in 0..j { courses[i].end <= course.first }
  }
}

pub spec fn are_on(reader: Reader, courses: [Course], output: [u8], at: Row, to: Row) -> Bool {
  courses.size <= lane_count and every k, course in courses {
    course.is_followed(reader.code, reader.stream, output, Int(at[k]), Int(to[k]))
  }
}

pub spec fn are_ready(reader: Reader, courses: [Course], output: [u8], at: Row, to: Row) -> Bool {
  courses.size <= lane_count
    and every k, course in courses { is_ready(reader, output, Int(at[k]), Int(to[k]), course.end) }
}

// Lanes don't write a streak's symbols, so the rest of a lane's room has to be full of them. A lane
// that has stalled may have spoiled the place of its next symbol, which is then another.
pub spec fn is_ready(reader: Reader, output: [u8], at: Int, to: Int, end: Int) -> Bool {
  opaque
  if reader.style is :streaks(common) {
    0 <= to and end <= output.size and every i in to..end {
      output[i] == common.symbol or (i == to and reader.code.word_at(reader.stream, at) != common)
    }
  }
}

// Whether each lane that was going has moved on or is among the stalled, which are all still going.
pub spec fn Lanes.have_run(self, before: Lanes, stalled: LaneSet) -> Bool {
  @limit == before.limit and every k in 0..lane_count {
    @at[k] >= before.at[k]
      and (if has_bit32(stalled, k) { @is_going(k) })
      and if before.is_going(k) { @at[k] > before.at[k] or has_bit32(stalled, k) }
  }
}

pub spec fn Lanes.is_going(self, k: Int) -> Bool {
  0 <= k < lane_count and @at[k] + burst_bits < @limit[k]
}

// Returns lanes that have nothing to read.
pub fn Lanes.new() -> Lanes { Lanes { at: zeros, to: zeros, stop: zeros, limit: zeros } }

pub fn Lanes.get(self, k: Size) -> Lane {
  Lane { at: Size(@at[k]), limit: Size(@limit[k]), to: Size(@to[k]) }
}

pub fn Lanes.set(edit self, k: Size, lane: Lane) {
  (@at[k], @limit[k], @to[k]) = (u64(lane.at), u64(lane.limit), u64(lane.to))
  @stop[k] = u64(max(lane.limit - burst_bits, 0))
}

pub inline fn Lanes.going(self) -> LaneSet {
  claim every k in 0..lane_count { has_bit32(result, k) == @is_going(k) }

  lanes_where(k => @at[k] < @stop[k])
}

// Reads a run. Returns the lanes that have stalled, which are those at bits that aren't a word, or
// a few at words that the table doesn't have. A lane that has stopped still goes through the
// motions. It reads the stream's first bits and stores in the output's last line, which has to be
// spare.
pub fn Lanes.read_run(
  edit self,
  reader: Reader,
  edit output: [u8],
  courses: ProofOnly<List<Course>>,
) -> LaneSet {
  proved require @follow(reader, output, courses), reader.stream.bytes.size >= 8
  claim @follow(reader, output, courses) and output.size == old output.size
  claim @have_run(old self, result)
  claim never panics

  stalled = match reader.style {
    :pairs => @read_words<1>(reader, edit output, courses)
    :fours => @read_words<2>(reader, edit output, courses)
    :streaks(common) => @read_streaks(reader, common, edit output, courses)
  }

  if stalled.count_ones() <= few_long_words { return stalled }
  @search_words(reader, edit output, courses)
}

// The last bit that a burst can start at, and the last index that it can store at. A lane that's
// past either has stalled.
type Ends { at: u64, to: u64 }

inline fn Ends.of(bytes: [u8], output: [u8]) -> Ends {
  Ends { at: u64(8 * bytes.size - burst_bits), to: u64(output.size - line_size) }
}

inline fn Ends.let_go(self, at: u64, stop: u64, to: u64) -> Bool {
  (at < stop) & (at <= @at) & (to <= @to)
}

// Each burst makes four lookups, and stores their symbols in one part or two.
simd fn Lanes.read_words<stores>(
  edit self,
  reader: Reader,
  edit output: [u8],
  courses: ProofOnly<List<Course>>,
) -> LaneSet {
  require reader.stream.bytes.size >= 8, output.size >= line_size
  proved require @follow(reader, output, courses),
    reader.style == if stores == 1 { :pairs } else { :fours }
  claim @follow(reader, output, courses) and output.size == old output.size
  claim @have_run(old self, result)
  claim never panics

  simd.enable_gathers()
  simd512.enable()
  table = reader.table
  bytes = reader.stream.bytes
  ends = Ends.of(bytes, output)
  stop = @stop
  var at = @at, to = @to, total = zeros
  soon_read = row_of(k => at[k] >> 3)
  soon_written = row_of(k => min(to[k], ends.to))
  for burst in 0..bursts_per_run {
    invariant output.size == old output.size and are_on(reader, courses, output, at, to)
    invariant every k in 0..lane_count { at[k] >= @at[k] + min(bits_used(total[k]), 1) }

    fetch_ahead(bytes, soon_read, burst)
    for line in 0..stores { fetch_ahead(output[line * line_size..], soon_written, burst) }

    first = row_of(k => if ends.let_go(at[k], stop[k], to[k]) { at[k] >> 3 } else { 0 })
    var windows = windows_at(bytes, first, at)
    spec loaded = windows
    a = look_up(table, edit windows)
    b = look_up(table, edit windows)
    front = row_of(k => with_symbols(symbols(a[k]), a[k], symbols(b[k])))
    front_total = row_of(k => a[k] +% b[k])
    c = look_up(table, edit windows)
    d = row_of(k => table.entries[Int(next_index(windows[k], c[k]))])
    back = row_of(k => with_symbols(symbols(c[k]), c[k], symbols(d[k])))
    total = row_of(k => front_total[k] +% c[k] +% d[k])

    prove every k in 0..lane_count { ends.let_go(at[k], stop[k], to[k]) == (at[k] < stop[k]) }
    prove every k in 0..lane_count {
      if at[k] < stop[k] {
        is_burst(reader, Int(at[k]), front[k], front_total[k], back[k], total[k])
      }
    } by {
      prove first[k] == at[k] >> 3
      four_lookups(reader, Int(at[k]), loaded[k], a[k], b[k], c[k], d[k])
    }

    spec before = output
    place = row_of(k => if ends.let_go(at[k], stop[k], to[k]) { to[k] } else { ends.to })
    if stores == 2 {
      scatter(edit output, place, front, courses)
      spec between = output
      later = row_of(k => place[k] + symbol_count(front_total[k]))
      prove every k, course in courses {
        if at[k] < stop[k] {
          course.is_followed(
            reader.code,
            reader.stream,
            output,
            Int(at[k] + bits_used(front_total[k])),
            Int(later[k]),
          )
        }
      } by {
        stores_front(
          course,
          reader,
          output,
          before,
          Int(at[k]),
          Int(to[k]),
          front[k],
          front_total[k],
          back[k],
          total[k],
        )
      }

      scatter(edit output, later, back, courses)
      prove every k, course in courses {
        has_made_burst(course, reader, output, at[k], to[k], stop[k], total[k])
      } by {
        if at[k] < stop[k] {
          stores_back(
            course,
            reader,
            output,
            between,
            Int(at[k]),
            Int(to[k]),
            front[k],
            front_total[k],
            back[k],
            total[k],
          )
        } else {
          prove course.end <= place[k] <= later[k]
          is_undisturbed(
            course,
            reader.code,
            reader.stream,
            output,
            between,
            Int(at[k]),
            Int(to[k]),
          )
        }
      }
    } else {
      whole = row_of(k => with_symbols(front[k], front_total[k], back[k]))
      scatter(edit output, place, whole, courses)
      prove every k, course in courses {
        has_made_burst(course, reader, output, at[k], to[k], stop[k], total[k])
      } by {
        if at[k] < stop[k] {
          stores_whole(
            course,
            reader,
            output,
            before,
            Int(at[k]),
            Int(to[k]),
            front[k],
            front_total[k],
            back[k],
            total[k],
          )
        } else {
          is_undisturbed(course, reader.code, reader.stream, output, before, Int(at[k]), Int(to[k]))
        }
      }
    }

    for k in 0..lane_count {
      is_going = ends.let_go(at[k], stop[k], to[k])
      total[k] = if is_going { total[k] } else { 0 }
      at[k] = if is_going { at[k] + bits_used(total[k]) } else { at[k] }
      to[k] = if is_going { to[k] + symbol_count(total[k]) } else { to[k] }
    }
  }

  (@at, @to) = (at, to)
  lanes_where(k => bits_used(total[k]) == 0) & @going()
}

// Each burst passes over a streak of a word that has one bit, and then reads one word more. The
// output has to be full of the common word's symbol already.
simd fn Lanes.read_streaks(
  edit self,
  reader: Reader,
  common: Word,
  edit output: [u8],
  courses: ProofOnly<List<Course>>,
) -> LaneSet {
  require reader.stream.bytes.size >= 8, output.size >= line_size, common.length == 1
  proved require @follow(reader, output, courses), reader.style == :streaks(common)
  claim @follow(reader, output, courses) and output.size == old output.size
  claim @have_run(old self, result)
  claim never panics

  simd.enable_gathers()
  simd512.enable()
  table = reader.table
  bytes = reader.stream.bytes
  ends = Ends.of(bytes, output)
  pattern = if common.bits == 0 { u64(0) } else { u64.max_value() }
  padding = padding_of(common.symbol)
  stop = @stop
  var at = @at, to = @to, entry = zeros
  soon_read = row_of(k => at[k] >> 3)
  for burst in 0..bursts_per_run {
    invariant output.size == old output.size and are_on(reader, courses, output, at, to)
    invariant are_ready(reader, courses, output, at, to)
    invariant every k in 0..lane_count { at[k] >= @at[k] + min(bits_used(entry[k]), 1) }

    fetch_ahead(bytes, soon_read, burst)

    first = row_of(k => if ends.let_go(at[k], stop[k], to[k]) { at[k] >> 3 } else { 0 })
    windows = windows_at(bytes, first, at)
    streak = row_of(k => u64(min((windows[k] ^ pattern).leading_zeros(), max_streak)))
    entry = row_of(k => table.entries[Int(first_index(windows[k] <<% Int(streak[k])))])

    prove every k in 0..lane_count { ends.let_go(at[k], stop[k], to[k]) == (at[k] < stop[k]) }
    prove every k, course in courses {
      if at[k] < stop[k] {
        is_streak(
          course,
          reader,
          common,
          output,
          Int(at[k] + streak[k]),
          Int(to[k] + streak[k]),
          entry[k],
        )
      }
    } by {
      passes_streak(
        course,
        reader,
        common,
        output,
        Int(at[k]),
        Int(to[k]),
        windows[k],
        Int(streak[k]),
      )
    }

    spec before = output
    place =
      row_of(k => if ends.let_go(at[k], stop[k], to[k]) { to[k] + streak[k] } else { ends.to })
    found = row_of(k => (symbols(entry[k]) & 0xFF) | padding)
    scatter(edit output, place, found, courses)
    prove every k, course in courses {
      if at[k] < stop[k] {
        is_set_to_go(
          course,
          reader,
          output,
          Int(at[k] + streak[k] + bits_used(entry[k])),
          Int(place[k] + symbol_count(entry[k])),
        )
      } else {
        is_set_to_go(course, reader, output, Int(at[k]), Int(to[k]))
      }
    } by {
      if at[k] < stop[k] {
        stores_word(
          course,
          reader,
          common,
          output,
          before,
          Int(at[k] + streak[k]),
          Int(place[k]),
          entry[k],
        )
      }
    }

    for k in 0..lane_count {
      is_going = ends.let_go(at[k], stop[k], to[k])
      entry[k] = if is_going { entry[k] } else { 0 }
      at[k] = if is_going { at[k] + streak[k] + bits_used(entry[k]) } else { at[k] }
      to[k] = if is_going { place[k] + symbol_count(entry[k]) } else { to[k] }
    }
  }

  (@at, @to) = (at, to)
  lanes_where(k => bits_used(entry[k]) == 0) & @going()
}

// Each lane searches for one word at a time, for as long as more than a few of those are long.
simd fn Lanes.search_words(
  edit self,
  reader: Reader,
  edit output: [u8],
  courses: ProofOnly<List<Course>>,
) -> LaneSet {
  require reader.stream.bytes.size >= 8, output.size >= line_size
  proved require @follow(reader, output, courses)
  claim @follow(reader, output, courses) and output.size == old output.size
  claim @have_run(old self, result)
  claim never panics

  simd.enable_gathers()
  simd512.enable()
  dictionary = reader.dictionary
  bytes = reader.stream.bytes
  ends = Ends.of(bytes, output)
  padding = if reader.style is :streaks(common) { padding_of(common.symbol) } else { 0 }
  stop = @stop
  var at = @at, to = @to, length = zeros
  for turn in 0..searches_per_run {
    invariant output.size == old output.size and are_on(reader, courses, output, at, to)
    invariant are_ready(reader, courses, output, at, to)
    invariant every k in 0..lane_count { at[k] >= @at[k] + min(length[k], 1) }

    first = row_of(k => if ends.let_go(at[k], stop[k], to[k]) { at[k] >> 3 } else { 0 })
    fetch_ahead(bytes, first, turn % bursts_per_run)
    windows = windows_at(bytes, first, at)
    found = dictionary.search(windows, proof_only(reader.code))
    length = row_of(k => if ends.let_go(at[k], stop[k], to[k]) { bits_used(found[k]) } else { 0 })

    prove every k in 0..lane_count { ends.let_go(at[k], stop[k], to[k]) == (at[k] < stop[k]) }
    spec before = output
    place = row_of(k => if (length[k] > 0) & (to[k] <= ends.to) { to[k] } else { ends.to })
    stored = row_of(k => symbols(found[k]) | padding)
    scatter(edit output, place, stored, courses)
    prove every k, course in courses {
      is_set_to_go(course, reader, output, Int(at[k] + length[k]), Int(to[k] + min(length[k], 1)))
    } by {
      if length[k] > 0 {
        prove first[k] == at[k] >> 3
        stores_found(course, reader, output, before, Int(at[k]), Int(to[k]), found[k], padding)
      }
    }

    for k in 0..lane_count {
      at[k] += length[k]
      to[k] += min(length[k], 1)
    }

    if lanes_where(k => length[k] > table.lookup_bits).count_ones() <= few_long_words { break }
  }

  (@at, @to) = (at, to)
  lanes_where(k => length[k] == 0) & @going()
}

// What's stored after a symbol, so that the rest of a lane's room stays full of a streak's.
inline fn padding_of(common: u8) -> u64 { u64(common) * 0x0101_0101_0101_0100 }

// Stores eight bytes for each lane, either in its own room or where no lane has any.
inline fn scatter(edit output: [u8], place: Row, values: Row, courses: ProofOnly<List<Course>>) {
  proved require are_apart(courses, output.size)
  proved require every k in 0..lane_count {
    output.size - line_size <= place[k] <= output.size - 8
      or (k < courses.size and courses[k].first <= place[k] <= courses[k].end - 8)
  }

  claim output.size == old output.size
  claim every k, course in courses {
    course.has_stored(output, old output, Int(place[k]), values[k])
  }

  for k in 0..lane_count {
    invariant every j, course in courses {
      course.has_stored(
        output,
        old output,
        if j < k { Int(place[j]) } else { output.size },
        values[j],
      )
    }

    output.store_le64(Int(place[k]), values[k])
  }
}

// Fetches ahead of some of the indexes, so that each has its turn once in a run. A core can only
// wait for a few fetches at a time.
inline fn fetch_ahead(bytes: [u8], indexes: [u64], burst: Size) {
  for index in indexes.chunk(burst, lane_count / bursts_per_run) {
    bytes.prefetch(Int(index) + lead)
  }
}

// Returns the bits from each `at` on, which are in the bytes from each `first` on.
inline fn windows_at(bytes: [u8], first: Row, at: Row) -> Row {
  proved require every k in 0..lane_count { first[k] + 8 <= bytes.size }
  claim every k in 0..lane_count {
    result[k] == bytes.load_be64(Int(first[k])) <<% Int(at[k] & 7)
  }

  row_of(k => bytes.load_be64(Int(first[k])) <<% Int(at[k] & 7))
}

// Looks up the words at the top of each window, and moves it past them. This and `with_symbols`
// rotate because a vector's shift would need its count masked first. No bit that comes round is
// ever used.
inline fn look_up(table: Table, edit windows: Row) -> Row {
  claim every k in 0..lane_count {
    result[k] == table.entries[Int(first_index((old windows)[k]))]
      and windows[k] == (old windows)[k].rotate_left(Int(bits_used(result[k])))
  }

  entries = row_of(k => table.entries[Int(first_index(windows[k]))])
  for k in 0..lane_count {
    windows[k] = windows[k].rotate_left(Int(bits_used(entries[k])))
  }

  entries
}

// Puts more symbols after those that `entry` has counted.
inline fn with_symbols(earlier: u64, entry: Entry, later: u64) -> u64 {
  earlier | later.rotate_left(Int(symbol_bits(entry)))
}
