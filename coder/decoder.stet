// Decodes one stream on many threads.
//
// The stream is taken a round at a time, so that few symbols are waiting to be confirmed. A round
// has three steps:
//
//   1. Each thread guesses at its pieces, in scratch space, and looks for a seam between each guess
//      and the end of the one before.
//   2. One thread carries the true boundary from piece to piece. A seam that starts from it confirms
//      the rest of its guess. A piece that has no seam is read again from the true boundary.
//   3. What was confirmed is copied to the output, by all threads, during the next round's first
//      step.
//
// The parallel loop has one item for each thread, which is what keeps to the caller's limit.

part proofs/decoder

import parallel
import ./code { Code, max_length }
import ./course { Course, has_room, starts_out }
import ./delivery { Delivery, joined, joins_one_more }
import ./guess { Guess, Piece, Room, guess_at, room_for }
import ./lanes { lane_count, typical_run_bits }
import ./plan { Plan, Threads, UsedThreads, max_piece_bits }
import ./reader { Lane, Reader }
import ./reading {
  Reading, goes_on, leads_to, moves_on, position_after, read_from, reads, reads_excerpt, reads_rest,
  stops_within, symbol_after,
}
import ./seam { Seam }
import ./stream { Stream }
import ./uniform { UniformRun }

// Less than this is read sooner a word at a time than a table can be built for it.
const min_planned_bits = 1 << 14

// No word starts at this bit, or the stream ends inside the one that does. All before it is whole
// words.
pub data NoWord { at: Size }

pub NoWord is Shown {
  fn text(self) -> Text { "no whole word starts at bit {@at}" }
}

// The stream is whole words, but the output is too short for them.
pub data NoRoom { needed: Size }

pub NoRoom is Shown {
  fn text(self) -> Text { "the output needs room for {@needed} symbols" }
}

// How a decoding went. Only `symbol_count` is the same for any number of threads.
pub data Report {
  symbol_count: Size = 0,
  // Pieces whose guess fell into step and was kept.
  joined: Size = 0,
  // How many bits those guesses took to fall into step, in all.
  recovery_bits: Size = 0,
  // Pieces whose guess was thrown away, so that one thread had to read them again.
  read_again: Size = 0,
}

pub fn decode(code: Code, stream: Stream, plan: Plan) -> List<u8> fails NoWord {
  spec plain = read_from(code, stream, 0)

  proved require plan.suits(code)
  claim if plain.end == stream.bit_count {
    succeeds and result == plain.symbols
  } else {
    fails NoWord(stuck) and stuck.at == plain.end
  }

  var output = List<u8>()
  _ = each_batch(code, stream, 0, stream.bit_count, plan, (first, batch, edit decoder) => {
    invariant output.size == first and output.is_prefix_of(plain.symbols)

    if first == 0 { make_room(edit output, batch.end) }
    output.grow_to(batch.end, 0)
    decoder.write(edit output[first..batch.end])
  })

  output
}

pub fn decode_into(code: Code, stream: Stream, edit output: [u8], plan: Plan) -> Report
    fails NoWord | NoRoom {
  spec plain = read_from(code, stream, 0)

  proved require plan.suits(code)
  claim if plain.end != stream.bit_count {
    fails NoWord(stuck) and stuck.at == plain.end
  } else if plain.symbols.size > output.size {
    fails NoRoom(short) and short.needed == plain.symbols.size
  } else {
    succeeds and result.symbol_count == plain.symbols.size and plain.symbols.is_prefix_of(output)
  }

  claim every i, byte in output { byte == (old output)[i] or byte == plain.symbols.get(i) }

  // It reads on when the output is full, or which failure came first would depend on the plan.
  report = each_batch(code, stream, 0, stream.bit_count, plan, (first, batch, edit decoder) => {
    invariant every i, byte in output {
      byte == plain.symbols.get(i) or (byte == (old output)[i] and not (i < first <= output.size))
    }

    decoder.write(edit output[min(first, output.size)..min(batch.end, output.size)])
  })

  if report.symbol_count > output.size { fail NoRoom { needed: report.symbol_count } }
  report
}

// Reads from bit `from` for as long as there are whole words, and adds their symbols to `output`.
// Returns the bit where it stopped.
pub fn decode_from(
  code: Code,
  stream: Stream,
  from: Size,
  edit output: List<u8>,
  threads: Threads,
) -> Size {
  spec plain = read_from(code, stream, from)

  proved require from <= stream.bit_count
  claim output == old output + plain.symbols and result == plain.end
  claim from + plain.symbols.size <= result <= stream.bit_count
  claim never panics except ["deep recursion"]
  claim terminates

  proof stops_within(code, stream, from)
  var at = from
  if stream.bit_count - from >= min_planned_bits {
    at = decode_most(code, stream, from, edit output, Plan.of(code, stream, threads))
  }

  while code.match_at(stream, at) is some(word) {
    invariant leads_to(code, stream, old output, from, output, at)
    decreases stream.bit_count - at

    output.push(word.symbol)
    at += word.length
  }

  at
}

// The same, but it may stop sooner: a few words from the end, or at the start of a damaged round.
fn decode_most(code: Code, stream: Stream, from: Size, edit output: List<u8>, plan: Plan) -> Size {
  proved require plan.suits(code), from <= stream.bit_count
  claim leads_to(code, stream, old output, from, output, result)
  claim never panics except ["deep recursion"]
  claim terminates

  spec plain = read_from(code, stream, from)

  // The stream may end inside a word. A guess would get stuck there, and be thrown away.
  limit = max(from, stream.bit_count - max_length)
  start = output.size
  var at = from, end = start
  _ = each_batch(code, stream, from, limit, plan, (first, batch, edit decoder) => {
    invariant end == start + first
      and end <= output.size
      and first <= plain.symbols.size
      and output[..end] == old output + plain.symbols[..first]
    invariant leads_to(code, stream, [], from, plain.symbols[..first], at)

    if first == 0 and batch.end > 0 { make_room(edit output, batch.likely_count) }
    (at, end) = (batch.boundary, start + batch.end)
    output.grow_to(end, 0)
    decoder.write(edit output[start + first..end])
  }) catch _ {}

  output.truncate(end)
  at
}

// Adds zeros to a list that's nearly empty. Growing it instead would make decoding on four threads
// take half as long again, since a new list is cleared much sooner.
fn make_room(edit output: List<u8>, more: Size) {
  claim output.size == old output.size + more and (old output).is_prefix_of(output)

  var larger = List.filled(output.size + more, u8(0))
  larger[..output.size].copy_from(output)
  output = larger
}

// True symbols that are ready to be written. They run up to number `end`, and to bit `boundary`.
// The whole reading will probably have no more than `likely_count`.
pub data Batch { end: Size, boundary: Size, likely_count: Size }

// A reading of the words that start from bit `from` up to `limit`.
pub spec data Task { code: Code, stream: Stream, from: Int, limit: Int }

pub spec fn Task.plain(self) -> Reading { read_from(@code, @stream, @from) }

// Whether this is a true batch to follow `passed` symbols, or is none because those are all.
pub spec fn Task.is_next(self, passed: Int, next: Batch?) -> Bool {
  plain = @plain()
  if next is some(batch) {
    0 <= passed <= batch.end <= plain.symbols.size
      and leads_to(@code, @stream, [], @from, plain.symbols[..batch.end], batch.boundary)
  } else {
    if @limit == @stream.bit_count { plain.end == @limit and plain.symbols.size == passed }
  }
}

pub spec fn Task.is_damaged_at(self, at: Int) -> Bool { at == @plain().end < @stream.bit_count }

// Reads the words that start from bit `from` up to `limit`. `receive` gets the number of each
// batch's first symbol, and has to give the decoder's `write` the memory for that batch.
inline fn each_batch(
  code: Code,
  stream: Stream,
  from: Size,
  limit: Size,
  plan: Plan,
  receive: fn(Int, Batch, edit Decoder) fails NoWord,
) -> Report fails NoWord {
  proved require plan.suits(code), from <= limit <= stream.bit_count

  var decoder = Decoder.new(code, stream, from, limit, plan), first = 0
  while decoder.next_batch() is some(batch) {
    invariant decoder.is_ready() and decoder.passed() == first
    invariant identical(decoder.task(), Task { code, stream, from, limit })
    decreases decoder.work_left()

    receive(first, batch, edit decoder)
    first = batch.end
  }

  decoder.report()
}

// A uniform code's symbols are all one batch, and any other's come a round at a time.
type Decoder = at_once(UniformRun) | in_rounds(Rounds)

fn Decoder.new(code: Code, stream: Stream, from: Size, limit: Size, plan: Plan) -> Decoder
    fails NoWord {
  spec task = Task { code, stream, from, limit }

  proved require plan.suits(code), from <= limit <= stream.bit_count
  claim if succeeds {
    result.is_ready() and identical(result.task(), task) and result.passed() == 0
  }

  claim if fails NoWord(stuck) { task.is_damaged_at(stuck.at) }

  if plan.uniform is some(uniform) {
    :at_once(UniformRun.new(uniform, stream, from, limit, plan.threads, proof_only(code)))
  } else {
    :in_rounds(Rounds.new(code, stream, plan, from, limit))
  }
}

fn Decoder.next_batch(self) -> Batch? {
  proved require @is_ready()
  claim @task().is_next(@passed(), result) and (result is none) == @is_done()
  claim @report().symbol_count == (result?.end else @passed())

  match self {
    :at_once(run) => run.next_batch()
    :in_rounds(rounds) => rounds.next_batch()
  }
}

// Fills `place` with the batch's first symbols. If it's too short for all, it may be left alone.
fn Decoder.write(edit self, edit place: [u8]) fails NoWord {
  spec task = (old self).task()
  spec first = (old self).passed()
  spec end = (old self).report().symbol_count

  proved require @is_ready(), not @is_done(), @passed() + place.size <= @report().symbol_count

  claim (every i, symbol in place { symbol == task.plain().symbols.get(first + i) })
    or (place == old place and first + place.size < end)
  claim if succeeds {
    @is_ready()
      and identical(@task(), task)
      and @passed() == end
      and 0 <= @work_left() < (old self).work_left()
  }

  claim if fails NoWord(stuck) { task.is_damaged_at(stuck.at) }

  match edit self {
    :at_once(run) => run.write(edit place)
    :in_rounds(rounds) => rounds.next_round(edit place)
  }
}

fn Decoder.report(self) -> Report {
  match self {
    :at_once(run) => run.report
    :in_rounds(rounds) => rounds.report
  }
}

// A piece's true symbols: the bridge, and then its scratch space from `first` up to `end`.
type Confirmed { bridge: List<u8>, first: Size, end: Size, symbols: ProofOnly<List<u8>> }

fn Confirmed.size(self) -> Size { @bridge.size + @end - @first }

type Rounds {
  reader: Reader,
  plan: Plan,
  // Each thread has its own, in which each of its pieces has `room` bytes.
  scratch: List<List<u8>>,
  room: Room,
  // What the last round confirmed, and the scratch space that it used.
  confirmed: List<Confirmed> = [],
  last_scratch: List<List<u8>>,
  // It reads the words that start from bit `from` up to `limit`.
  from: Size,
  limit: Size,
  next_piece_start: Size,
  // How far the true reading has got.
  boundary: Size,
  // How many of its symbols came before those that the last round confirmed.
  passed: ProofOnly<Size> = proof_only(0),
  report: Report = Report {},
}

fn Rounds.new(code: Code, stream: Stream, plan: Plan, from: Size, limit: Size) -> Rounds {
  proved require plan.suits(code), from <= limit <= stream.bit_count
  claim identical(result.task(), Task { code, stream, from, limit })
    and result.is_between_rounds()
    and result.passed == 0
  claim result.boundary == from and result.report.symbol_count == 0

  room = room_for(code, plan.piece_bits)
  scratch = List.filled(plan.threads, List<u8>())
  Rounds {
    reader: Reader.new(code, stream, plan.style),
    plan,
    scratch,
    last_scratch: scratch,
    room,
    from,
    limit,
    next_piece_start: from,
    boundary: from,
  }
}

fn Rounds.is_done(self) -> Bool { @boundary >= @limit and @confirmed.is_empty() }

// Returns what the last round confirmed, or none if there's nothing more to write or to read.
fn Rounds.next_batch(self) -> Batch? {
  proved require @is_between_rounds()
  claim @task().is_next(@passed, result) and (result is none) == @is_done()
  claim @report.symbol_count == (result?.end else @passed)

  count = @report.symbol_count
  proof reads_rest(@reader.code, @reader.stream, @from, count, @boundary)
  if @is_done() { return none }
  Batch { end: count, boundary: @boundary, likely_count: @likely_count() }
}

// Returns a little more than how many symbols there are in all, if the rest of the stream is like
// what has been read.
fn Rounds.likely_count(self) -> Size {
  proved require @from + @report.symbol_count <= @boundary <= @reader.stream.bit_count

  if @report.symbol_count == 0 { return 0 }
  all_bits = @reader.stream.bit_count - @from
  expected = Size(i128(@report.symbol_count) * all_bits / (@boundary - @from))
  expected + expected / 16
}

// Decodes a round, while it fills `output` with the symbols of the one before.
fn Rounds.next_round(edit self, edit output: [u8]) fails NoWord {
  spec plain = read_from((old self).reader.code, (old self).reader.stream, (old self).from)

  proved require @is_between_rounds(), not @is_done(), @passed + output.size <= @report.symbol_count
  claim identical(@reader, old @reader) and @from == old @from and @limit == old @limit
  claim every i, symbol in output { symbol == plain.symbols.get(old @passed + i) }
  claim if succeeds { @is_between_rounds() and @passed == old @report.symbol_count }
  claim if fails NoWord(stuck) {
    stuck.at == plain.end and plain.end < @reader.stream.bit_count
  }

  claim if succeeds { 0 <= @work_left() < (old self).work_left() }

  pieces = @next_pieces()
  attempts = @attempt_all(pieces, edit output)
  @confirmed.clear()
  spec guessed = @scratch
  for i, attempt in take attempts {
    invariant @confirmed.size == i
      and identical(@reader, old @reader)
      and identical(@plan, old @plan)
      and @room == old @room
    invariant @scratch.size == guessed.size
      and @has_got_to(start_of(pieces, i, @next_piece_start), old @report.symbol_count)
    invariant are_held(@confirmed, @scratch, @room)
    invariant every j in i..pieces.size {
      room_of(@scratch, j, @room) == room_of(guessed, j, @room)
    }

    spec before = self
    part = @confirm(attempt, i, pieces[i])
    proof confirms(
      @reader.code,
      @reader.stream,
      @from,
      old @report.symbol_count,
      @confirmed,
      @report.symbol_count,
      before.boundary,
      part,
      @boundary,
    )
    @report.symbol_count += part.size()
    @confirmed.push(part)
  }

  @passed = proof_only(old @report.symbol_count)
  swap(edit @scratch, edit @last_scratch)
}

// Carries the true boundary across the round's piece number `index`, and returns its true symbols.
fn Rounds.confirm(edit self, take attempt: Attempt, index: Size, piece: Piece) -> Confirmed
    fails NoWord {
  proved require @can_confirm(piece),
    attempt.is_for(@reader, piece, room_of(@scratch, index, @room), @room)
  proved require position_after(@reader.code, @reader.stream, @from, @report.symbol_count)
    == @boundary
  claim identical(@reader, old @reader) and @from == old @from and @limit == old @limit
  claim if succeeds { @has_confirmed(old self, result, index, piece) }
  claim if fails NoWord(stuck) { is_damaged_at(@reader.code, @reader.stream, @from, stuck.at) }

  Attempt { guess, after, seam: hoped } = take attempt

  // If the piece before was read again, it may not have ended where its guess did.
  found = if after == @boundary {
    hoped
  } else {
    find_seam(@reader, @plan, @boundary, piece, guess)
  }

  match take found {
    some(meeting) => @join(meeting, piece, guess, proof_only(index))
    none => @read_again(index, piece)
  }
}

fn Rounds.next_pieces(edit self) -> List<Piece> {
  proved require @is_set_up(), @next_piece_start <= @limit
  claim identical(self, Rounds { ..old self, next_piece_start: @next_piece_start })
  claim @are_pieces(result, old @next_piece_start)
  claim result.is_empty() == (old @next_piece_start == @limit)
  claim never panics
  claim terminates

  var pieces = List<Piece>()
  while pieces.size < @plan.threads * lane_count and @next_piece_start < @limit {
    start = @next_piece_start
    @next_piece_start = min(start + @plan.piece_bits, @limit)
    pieces.push(Piece { start, limit: @next_piece_start })
  }

  pieces
}

// A guess, and its seam with the reading from bit `after`, which is where the guess before it
// ended. A thread's first guess has none before it.
type Attempt { guess: Guess, after: Size?, seam: Seam? }

fn Rounds.attempt_all(edit self, pieces: [Piece], edit output: [u8]) -> List<Attempt> {
  proved require @is_set_up(),
    are_held(@confirmed, @last_scratch, @room),
    output.size <= symbols_in(@confirmed).size
  proved require pieces.size <= @plan.threads * lane_count,
    every piece in pieces { piece.fits(@reader, @room) }
  proved require @confirmed.size <= @plan.threads * lane_count
  claim identical(self, Rounds { ..old self, scratch: @scratch })
    and @scratch.size == old @scratch.size
  claim output == symbols_in(@confirmed)[..output.size]
  claim result.size == pieces.size and every i, attempt in result {
    attempt.is_for(@reader, pieces[i], room_of(@scratch, i, @room), @room)
  }

  sources = sources_of(@confirmed, @last_scratch, @room)

  // Each thread copies an equal share, at a pace that should end along with its guessing.
  threads = @plan.threads
  share: Size = output.size / threads
  pace: Size = share.ceil_div(@plan.piece_bits.ceil_div(typical_run_bits))
  var by_thread = List.filled(threads, List<Attempt>())
  edit scratch = @scratch[..]
  parallel.each_index(threads, thread => {
    // Each earlier thread has copied its share, and has a plain reading of each of its pieces.
    invariant every i in 0..thread * share { output[i] == symbols_in(@confirmed)[i] }
    invariant every t in 0..thread {
      are_attempts(by_thread[t], @reader, pieces_for(pieces, t), scratch[t], @room)
    }

    own = pieces[min(thread * lane_count, pieces.size)..].first_items(lane_count)
    edit place = output.chunk(thread, share)
    var delivery = Delivery.new(sources, thread * share)
    guesses =
      guess_and_deliver(@reader, own, @room, edit scratch[thread], edit delivery, edit place, pace)
    by_thread[thread] = with_seams(@reader, @plan, own, guesses)
  })

  var odd_bytes = Delivery.new(sources, threads * share)
  odd_bytes.advance(edit output[threads * share..], threads)
  proof attempts_line_up(by_thread, @reader, pieces, @scratch, @room)
  by_thread.flatten()
}

fn sources_of(confirmed: [Confirmed], scratch: [List<u8>], room: Room) -> List<[u8]> {
  proved require are_held(confirmed, scratch, room), confirmed.size <= scratch.size * lane_count
  claim joined(result) == symbols_in(confirmed)
  claim never panics

  var sources = List<[u8]>()
  for i, part in confirmed {
    invariant sources.size == 2 * i and joined(sources) == symbols_in(confirmed[..i])

    kept = scratch[i / lane_count].chunk(i % lane_count, room)[part.first..part.end]
    proof joins_one_more(sources, part.bridge)

    sources.push(part.bridge[..])
    sources.push(kept)
  }

  sources
}

// Guesses at a thread's pieces, and fills `place` from the delivery meanwhile.
fn guess_and_deliver(
  reader: Reader,
  pieces: [Piece],
  room: Room,
  edit scratch: List<u8>,
  edit delivery: Delivery,
  edit place: [u8],
  pace: Size,
) -> List<Guess> {
  proved require pieces.size <= lane_count, every piece in pieces { piece.fits(reader, room) }
  proved require delivery.to == 0, place.size <= delivery.bytes.size
  claim result.size == pieces.size
    and every k, guess in result { guess.is_read(reader, pieces[k], scratch, k * room, room) }
  claim every i, byte in place { byte == (old delivery).bytes[i] }

  spec bytes = delivery.bytes
  guesses = guess_at(reader, pieces, room, edit scratch, () => {
    invariant delivery.bytes == bytes and delivery.has_reached(place)

    delivery.advance(edit place, pace)
  })

  delivery.advance(edit place, place.size)
  guesses
}

fn with_seams(reader: Reader, plan: Plan, pieces: [Piece], guesses: [Guess]) -> List<Attempt> {
  proved require guesses.size == pieces.size
  claim result.size == guesses.size and every k, attempt in result {
    attempt.guess == guesses[k] and attempt.has_true_seam(reader, pieces[k])
  }

  List.filled_by(guesses.size, k => {
    guess = guesses[k]
    before = guesses.get(k - 1) else return Attempt { guess, after: none, seam: none }
    Attempt {
      guess,
      after: before.end,
      seam: find_seam(reader, plan, before.end, pieces[k], guess),
    }
  })
}

fn find_seam(reader: Reader, plan: Plan, from: Size, piece: Piece, guess: Guess) -> Seam? {
  claim if result is some(found) {
    found.from == from and found.is_true(reader.code, reader.stream, guess.start, piece.limit)
  }

  limit = min(piece.start + plan.seam_bits, piece.limit)
  seam.find(reader.code, reader.stream, from, guess.start, limit)
}

// Keeps a guess from its seam on. This is the only way that a guessed symbol reaches the output.
fn Rounds.join(
  edit self,
  take seam: Seam,
  piece: Piece,
  guess: Guess,
  index: ProofOnly<Size>,
) -> Confirmed {
  require seam.from == @boundary
  proved require @can_confirm(piece),
    seam.is_true(@reader.code, @reader.stream, guess.start, piece.limit)
  proved require room_of(@scratch, index, @room) is some(room)
    and guess.is_read(@reader, piece, room, 0, @room)
  claim @has_confirmed(old self, result, index, piece)
  claim never panics

  spec guessed = (room_of(@scratch, index, @room) else [])[..guess.count]
  proof seam_confirms_rest(@reader.code, @reader.stream, seam, guess, guessed, piece.limit)
  symbols: ProofOnly<List<u8>> = proof_only(seam.bridge + guessed[seam.skipped..])
  @boundary = guess.end
  @report.joined += 1
  @report.recovery_bits += seam.at - piece.start
  Confirmed { bridge: seam.bridge, first: seam.skipped, end: guess.count, symbols }
}

// Writes over the guess at the round's piece number `index`. This is the only reading that can
// fail.
fn Rounds.read_again(edit self, index: Size, piece: Piece) -> Confirmed fails NoWord {
  proved require @can_confirm(piece), room_of(@scratch, index, @room) is not none
  proved require position_after(@reader.code, @reader.stream, @from, @report.symbol_count)
    == @boundary
  claim identical(@reader, old @reader) and @from == old @from and @limit == old @limit
  claim if succeeds { @has_confirmed(old self, result, index, piece) }
  claim if fails NoWord(stuck) { is_damaged_at(@reader.code, @reader.stream, @from, stuck.at) }
  claim never panics

  var lane = Lane { at: @boundary, limit: piece.limit, to: 0 }
  edit room = @scratch[index / lane_count].chunk(index % lane_count, @room)
  spec course = Course { start: @boundary, limit: piece.limit, first: 0, end: @room }
  proof starts_out(course, @reader.code, @reader.stream, room)
  is_whole = @reader.read(edit lane, edit room, proof_only(course))
  spec written = room
  if not is_whole {
    proof gets_stuck(
      @reader.code,
      @reader.stream,
      @from,
      @report.symbol_count,
      @boundary,
      written[..lane.to],
      lane.at,
    )
    fail NoWord { at: lane.at }
  }

  @boundary = lane.at
  @report.read_again += 1
  Confirmed { bridge: [], first: 0, end: lane.to, symbols: proof_only(written[..lane.to]) }
}
