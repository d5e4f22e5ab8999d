// Makes many readings of a stream side by side, one in each lane of a few vectors.
//
// Each loop over the lanes becomes a few vector instructions, but a store only does if it has no
// guard. So after any change, see in `stet asm Lanes.read_words` that its scatters are still there,
// and the same for `Lanes.search_words`.

part proofs/lanes

import cpu/simd
import cpu/simd512
import ./bits { byte_in, load_shows, shift_shows_rest, shows }
import ./code { Code, Word, window_has_word, word_is_found }
import ./course { Course, advances, advances_by_store, is_undisturbed }
import ./dictionary { is_found_in }
import ./reading { goes_on, position_after, reads_packed, symbol_after }
import ./reader { Lane, Reader, burst_bits, is_same_outside }
import ./stream { Stream }
import ./table {
  Entry, Table, bits_used, first_index, first_lookup, is_entry, is_entry_at, next_index,
  second_lookup, symbol_bits, symbol_count, symbols,
}

// Each lookup has to wait for the one before it, so it takes this many to keep a core busy.
pub const lane_count = 32

// A run is how far the lanes go before anyone looks at whether one has stalled.
const bursts_per_run = 8
pub const typical_run_bits = 40 * bursts_per_run

// If no more lanes than this are at long words, it's quicker to read those one at a time than to
// have every lane search.
const few_long_words = 4

// A run may end in this many searches, beside which its stalled lookups cost little.
const searches_per_run = 256

// A window has 57 bits, and the word after a streak takes a lookup.
const max_streak = 57 - table.lookup_bits

pub const line_size = 64

// How many bytes ahead of a lane its memory is fetched. There are too many lanes for the processor
// to do that by itself.
const lead = 4 * line_size

// A number for each lane.
type Row = [u64; lane_count]

const zeros: Row = [0; lane_count]

inline fn row_of(value: fn(Int) -> u64) -> Row {
  var row = zeros
  for k in 0..lane_count { row[k] = value(k) }
  row
}

// A set of lanes, with a bit for each.
pub type LaneSet = u32

inline fn lanes_where(test: fn(Int) -> Bool) -> LaneSet {
  claim every k in 0..lane_count { has_bit32(result, k) == test(k) }

  var found: LaneSet = 0
  for k in 0..lane_count {
    found |= if test(k) { u32(1) << k } else { 0 }
  }

  found
}

// Lane `k` is item `k` of each field. It goes on until it's at its `stop` or past it, which is a
// burst before its limit.
pub type Lanes { pub readonly at: Row, pub readonly to: Row, stop: Row, pub readonly limit: Row }
  claim every k in 0..lane_count { @stop[k] == max(Int(@limit[k]) - burst_bits, 0) }

// Whether there's a lane on each course, and the rest are idle. No two courses share any room, and
// none has the output's last line.
pub spec fn Lanes.follow(self, reader: Reader, output: [u8], courses: [Course]) -> Bool {
  are_apart(courses, output.size)
    and (every k in 0..lane_count { @limit[k] == (courses.get(k)?.limit else 0) })
    and are_on(reader, courses, output, @at, @to)
    and are_ready(reader, courses, output, @at, @to)
}

pub spec fn are_apart(courses: [Course], size: Int) -> Bool {
  courses.size <= lane_count and size >= line_size and every j, course in courses {
    0 <= course.first <= course.end <= size - line_size
      and every i in 0..j { courses[i].end <= course.first }
  }
}

pub spec fn are_on(reader: Reader, courses: [Course], output: [u8], at: Row, to: Row) -> Bool {
  courses.size <= lane_count and every k, course in courses {
    course.is_followed(reader.code, reader.stream, output, Int(at[k]), Int(to[k]))
  }
}

pub spec fn are_ready(reader: Reader, courses: [Course], output: [u8], at: Row, to: Row) -> Bool {
  courses.size <= lane_count
    and every k, course in courses { is_ready(reader, output, Int(at[k]), Int(to[k]), course.end) }
}

// Lanes don't write a streak's symbols, so the rest of a lane's room has to be full of them. A lane
// that has stalled may have spoiled the place of its next symbol, which is then another.
pub spec fn is_ready(reader: Reader, output: [u8], at: Int, to: Int, end: Int) -> Bool {
  opaque
  if reader.style is :streaks(common) {
    0 <= to and end <= output.size and every i in to..end {
      output[i] == common.symbol or (i == to and reader.code.word_at(reader.stream, at) != common)
    }
  }
}

// Whether each lane that was going has moved on or is among the stalled, which are all still going.
pub spec fn Lanes.have_run(self, before: Lanes, stalled: LaneSet) -> Bool {
  @limit == before.limit and every k in 0..lane_count {
    @at[k] >= before.at[k]
      and (if has_bit32(stalled, k) { @is_going(k) })
      and if before.is_going(k) { @at[k] > before.at[k] or has_bit32(stalled, k) }
  }
}

pub spec fn Lanes.is_going(self, k: Int) -> Bool {
  0 <= k < lane_count and @at[k] + burst_bits < @limit[k]
}

// Returns lanes that have nothing to read.
pub fn Lanes.new() -> Lanes { Lanes { at: zeros, to: zeros, stop: zeros, limit: zeros } }

pub fn Lanes.get(self, k: Size) -> Lane {
  Lane { at: Size(@at[k]), limit: Size(@limit[k]), to: Size(@to[k]) }
}

pub fn Lanes.set(edit self, k: Size, lane: Lane) {
  (@at[k], @limit[k], @to[k]) = (u64(lane.at), u64(lane.limit), u64(lane.to))
  @stop[k] = u64(max(lane.limit - burst_bits, 0))
}

pub inline fn Lanes.going(self) -> LaneSet {
  claim every k in 0..lane_count { has_bit32(result, k) == @is_going(k) }

  lanes_where(k => @at[k] < @stop[k])
}

// Reads a run. Returns the lanes that have stalled, which are those at bits that aren't a word, or
// a few at words that the table doesn't have. A lane that has stopped still goes through the
// motions. It reads the stream's first bits and stores in the output's last line, which has to be
// spare.
pub fn Lanes.read_run(
  edit self,
  reader: Reader,
  edit output: [u8],
  courses: ProofOnly<List<Course>>,
) -> LaneSet {
  proved require @follow(reader, output, courses), reader.stream.bytes.size >= 8
  claim @follow(reader, output, courses) and output.size == old output.size
  claim @have_run(old self, result)
  claim never panics

  stalled = match reader.style {
    :pairs => @read_words<1>(reader, edit output, courses)
    :fours => @read_words<2>(reader, edit output, courses)
    :streaks(common) => @read_streaks(reader, common, edit output, courses)
  }

  if stalled.count_ones() <= few_long_words { return stalled }
  @search_words(reader, edit output, courses)
}

// The lanes during a run, as rows that can stay in registers. `latest` is the entry, or the sum of
// entries, that each one last moved on by.
type Run { at: Row, to: Row, stop: Row, latest: Row, last_at: u64, last_to: u64 }

inline fn Lanes.start_run(self, reader: Reader, output: [u8]) -> Run {
  simd.enable_gathers()
  simd512.enable()
  Run {
    at: @at,
    to: @to,
    stop: @stop,
    latest: zeros,
    last_at: u64(8 * reader.stream.bytes.size - burst_bits),
    last_to: u64(output.size - line_size),
  }
}

// Returns the lanes that have stalled.
inline fn Lanes.end_run(edit self, run: Run) -> LaneSet {
  (@at, @to) = (run.at, run.to)
  lanes_where(k => bits_used(run.latest[k]) == 0) & @going()
}

// A lane that's before its stop is always within the stream and the output. Testing that as well is
// what lets its loads and stores have no guards.
inline fn Run.is_going(self, k: Int) -> Bool {
  (@at[k] < @stop[k]) & (@at[k] <= @last_at) & (@to[k] <= @last_to)
}

// Returns the index of the byte that each lane reads next.
inline fn Run.next_bytes(self) -> Row {
  row_of(k => if @is_going(k) { @at[k] >> 3 } else { 0 })
}

// Returns the bits that each lane is at.
inline fn Run.windows(self, reader: Reader) -> Row {
  proved require @last_at + burst_bits == 8 * reader.stream.bytes.size
  claim @has_windows(result, reader)

  first = @next_bytes()
  row_of(k => reader.stream.bytes.load_be64(Int(first[k])) <<% Int(@at[k] & 7))
}

// Returns where each lane stores what comes after this many more symbols.
inline fn Run.places(self, skipped: Row) -> Row {
  claim @has_places(result, skipped)

  row_of(k => if @is_going(k) { @to[k] + skipped[k] } else { @last_to })
}

// Returns the run once each lane that's going has passed the words that its entry has counted.
// Those begin at its bit in `starts`, and their symbols at its index in `places`. Editing a run in
// place would write it to memory at every turn.
inline fn Run.advanced(self, starts: Row, entries: Row, places: Row) -> Run {
  claim result.has_advanced(self, starts, entries, places)

  var at = @at, to = @to, latest = entries
  for k in 0..lane_count {
    is_going = @is_going(k)
    latest[k] = if is_going { latest[k] } else { 0 }
    at[k] = if is_going { starts[k] + bits_used(latest[k]) } else { at[k] }
    to[k] = if is_going { places[k] + symbol_count(latest[k]) } else { to[k] }
  }

  Run { ..self, at, to, latest }
}

// Each burst makes four lookups, and stores their symbols in one part or two.
simd fn Lanes.read_words<stores>(
  edit self,
  reader: Reader,
  edit output: [u8],
  courses: ProofOnly<List<Course>>,
) -> LaneSet {
  require reader.stream.bytes.size >= 8, output.size >= line_size
  proved require @follow(reader, output, courses),
    reader.style == if stores == 1 { :pairs } else { :fours }
  claim @follow(reader, output, courses) and output.size == old output.size
  claim @have_run(old self, result)
  claim never panics

  var run = @start_run(reader, output)
  soon_read = row_of(k => run.at[k] >> 3)
  soon_written = row_of(k => min(run.to[k], run.last_to))
  for turn in 0..bursts_per_run {
    invariant output.size == old output.size and run.goes_on_from(self, reader, output, courses)

    fetch_ahead(reader.stream.bytes, soon_read, turn)
    for line in 0..stores { fetch_ahead(output[line * line_size..], soon_written, turn) }
    burst = look_up_burst(reader, run.windows(reader), proof_only(run))
    store_burst<stores>(burst, run, edit output, proof_only(reader), courses)
    run = run.advanced(run.at, burst.total, run.to)
  }

  @end_run(run)
}

// Each burst passes over a streak of a word that has one bit, and then reads one word more. The
// output has to be full of the common word's symbol already.
simd fn Lanes.read_streaks(
  edit self,
  reader: Reader,
  common: Word,
  edit output: [u8],
  courses: ProofOnly<List<Course>>,
) -> LaneSet {
  require reader.stream.bytes.size >= 8, output.size >= line_size, common.length == 1
  proved require @follow(reader, output, courses), reader.style == :streaks(common)
  claim @follow(reader, output, courses) and output.size == old output.size
  claim @have_run(old self, result)
  claim never panics

  var run = @start_run(reader, output)
  pattern = if common.bits == 0 { u64(0) } else { u64.max_value() }
  padding = padding_of(common.symbol)
  soon_read = row_of(k => run.at[k] >> 3)
  for turn in 0..bursts_per_run {
    invariant output.size == old output.size and run.goes_on_from(self, reader, output, courses)

    fetch_ahead(reader.stream.bytes, soon_read, turn)
    windows = run.windows(reader)
    streak = row_of(k => u64(min((windows[k] ^ pattern).leading_zeros(), max_streak)))
    entries = row_of(k => reader.table.entries[Int(first_index(windows[k] <<% Int(streak[k])))])
    stored = row_of(k => (symbols(entries[k]) & 0xFF) | padding)
    starts = row_of(k => if run.is_going(k) { run.at[k] + streak[k] } else { 0 })
    places = run.places(streak)
    spec before = output
    proof passes_streaks(run, windows, streak, entries, reader, common, output, courses)
    scatter(edit output, places, stored, courses)
    proof stores_words(
      run, streak, starts, entries, places, stored, reader, common, output, before, courses,
    )
    run = run.advanced(starts, entries, places)
  }

  @end_run(run)
}

// Each lane searches for one word at a time, for as long as more than a few of those are long.
simd fn Lanes.search_words(
  edit self,
  reader: Reader,
  edit output: [u8],
  courses: ProofOnly<List<Course>>,
) -> LaneSet {
  require reader.stream.bytes.size >= 8, output.size >= line_size
  proved require @follow(reader, output, courses)
  claim @follow(reader, output, courses) and output.size == old output.size
  claim @have_run(old self, result)
  claim never panics

  var run = @start_run(reader, output)
  padding = if reader.style is :streaks(common) { padding_of(common.symbol) } else { 0 }
  for turn in 0..searches_per_run {
    invariant output.size == old output.size and run.goes_on_from(self, reader, output, courses)

    fetch_ahead(reader.stream.bytes, run.next_bytes(), turn % bursts_per_run)
    windows = run.windows(reader)
    found = reader.dictionary.search(windows, proof_only(reader.code))
    places = row_of(k => if run.is_going(k) & (found[k] != 0) { run.to[k] } else { run.last_to })
    stored = row_of(k => symbols(found[k]) | padding)
    spec before = output
    scatter(edit output, places, stored, courses)
    proof stores_all_found(
      run, windows, found, places, stored, padding, reader, output, before, courses,
    )
    run = run.advanced(run.at, found, run.to)
    at_long_words = lanes_where(k => bits_used(run.latest[k]) > table.lookup_bits)
    if at_long_words.count_ones() <= few_long_words { break }
  }

  @end_run(run)
}

// The symbols of each lane's first two lookups, and of its last two. `front_total` is the sum of
// the first two entries, and `total` is the sum of all four.
type Burst { front: Row, back: Row, front_total: Row, total: Row }

inline fn look_up_burst(reader: Reader, windows: Row, run: ProofOnly<Run>) -> Burst {
  proved require run.has_windows(windows, reader),
    every k in 0..lane_count {
      if run.is_going(k) { run.at[k] + burst_bits <= reader.stream.bit_count }
    }

  claim result.is_read(run, reader)

  var rest = windows
  a = look_up(reader.table, edit rest)
  b = look_up(reader.table, edit rest)
  front = row_of(k => with_symbols(symbols(a[k]), a[k], symbols(b[k])))
  front_total = row_of(k => a[k] +% b[k])
  c = look_up(reader.table, edit rest)
  d = row_of(k => reader.table.entries[Int(next_index(rest[k], c[k]))])
  back = row_of(k => with_symbols(symbols(c[k]), c[k], symbols(d[k])))
  total = row_of(k => front_total[k] +% c[k] +% d[k])
  prove every k in 0..lane_count {
    if run.is_going(k) {
      is_burst(reader, Int(run.at[k]), front[k], front_total[k], back[k], total[k])
    }
  } by {
    four_lookups(reader, Int(run.at[k]), windows[k], a[k], b[k], c[k], d[k])
  }

  Burst { front, back, front_total, total }
}

inline fn store_burst<stores>(
  burst: Burst,
  run: Run,
  edit output: [u8],
  reader: ProofOnly<Reader>,
  courses: ProofOnly<List<Course>>,
) {
  proved require run.follows(reader, output, courses),
    burst.is_read(run, reader),
    reader.style == if stores == 1 { :pairs } else { :fours }
  claim output.size == old output.size
    and run.can_advance(run.at, burst.total, run.to, reader, output, courses)

  proof burst_has_room(burst, run, reader, output, courses)
  places = run.places(zeros)
  if stores == 1 {
    whole = row_of(k => with_symbols(burst.front[k], burst.front_total[k], burst.back[k]))
    scatter(edit output, places, whole, courses)
    proof stores_whole(burst, run, reader, output, old output, courses, places, whole)
  } else {
    scatter(edit output, places, burst.front, courses)
    spec between = output
    counts = row_of(k => symbol_count(burst.front_total[k]))
    later = run.places(counts)
    scatter(edit output, later, burst.back, courses)
    proof stores_halves(
      burst,
      run,
      reader,
      output,
      between,
      old output,
      courses,
      places,
      later,
      counts,
    )
  }
}

// What's stored after a symbol, so that the rest of a lane's room stays full of a streak's.
inline fn padding_of(common: u8) -> u64 { u64(common) * 0x0101_0101_0101_0100 }

// Stores eight bytes for each lane, either in its own room or where no lane has any.
inline fn scatter(edit output: [u8], place: Row, values: Row, courses: ProofOnly<List<Course>>) {
  proved require are_apart(courses, output.size)
  proved require every k in 0..lane_count {
    output.size - line_size <= place[k] <= output.size - 8
      or (k < courses.size and courses[k].first <= place[k] <= courses[k].end - 8)
  }

  claim are_stored(courses, output, old output, place, values)

  for k in 0..lane_count {
    invariant every j, course in courses {
      course.has_stored(
        output,
        old output,
        if j < k { Int(place[j]) } else { output.size },
        values[j],
      )
    }

    output.store_le64(Int(place[k]), values[k])
  }
}

// Fetches ahead of some of the indexes, so that each has its turn once in a run. A core can only
// wait for a few fetches at a time.
inline fn fetch_ahead(bytes: [u8], indexes: [u64], turn: Size) {
  for index in indexes.chunk(turn, lane_count / bursts_per_run) {
    bytes.prefetch(Int(index) + lead)
  }
}

// Looks up the words at the top of each window, and moves it past them. This and `with_symbols`
// rotate because a vector's shift would need its count masked first. No bit that comes round is
// ever used.
inline fn look_up(table: Table, edit windows: Row) -> Row {
  claim every k in 0..lane_count {
    result[k] == table.entries[Int(first_index((old windows)[k]))]
      and windows[k] == (old windows)[k].rotate_left(Int(bits_used(result[k])))
  }

  entries = row_of(k => table.entries[Int(first_index(windows[k]))])
  for k in 0..lane_count {
    windows[k] = windows[k].rotate_left(Int(bits_used(entries[k])))
  }

  entries
}

// Puts more symbols after those that `entry` has counted.
inline fn with_symbols(earlier: u64, entry: Entry, later: u64) -> u64 {
  earlier | later.rotate_left(Int(symbol_bits(entry)))
}
