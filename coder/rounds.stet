// Reads a stream on many threads, by guessing where its words start.
//
// The stream is taken a round at a time, so that few symbols are waiting to be confirmed. A round
// has three steps:
//
//   1. Each thread guesses at its pieces, in scratch space, and looks for a seam between each guess
//      and the end of the one before.
//   2. One thread carries the true boundary from piece to piece. A seam that starts from it confirms
//      the rest of its guess. A piece that has no seam is read again from the true boundary.
//   3. What was confirmed is copied to the output, by all threads, during the next round's first
//      step.
//
// The parallel loop has one item for each thread, which is what keeps to the caller's limit.

part proofs/rounds

import parallel
import ./batch { Batch, Task }
import ./code { Code, max_length }
import ./course { Course, has_room }
import ./delivery { Delivery, joined, joins_one_more }
import ./guess { Guess, Piece, Room, guess_at, room_for }
import ./lanes { lane_count, typical_run_bits }
import ./outcome { NoWord, Report }
import ./plan { Plan, max_piece_bits }
import ./reader { Lane, Reader }
import ./reading { goes_on, moves_on, position_after, read_from, reads, reads_rest, symbol_after }
import ./seam { Seam }
import ./stream { Stream }

// A piece's true symbols: the bridge, and then its scratch space from `first` up to `end`.
type Confirmed { bridge: List<u8>, first: Size, end: Size, symbols: ProofOnly<List<u8>> }

fn Confirmed.size(self) -> Size { @bridge.size + @end - @first }

pub type Rounds {
  reader: Reader,
  plan: Plan,
  // Each thread has its own, in which each of its pieces has `room` bytes.
  scratch: List<List<u8>>,
  room: Room,
  // What the last round confirmed, and the scratch space that it used.
  confirmed: List<Confirmed> = [],
  last_scratch: List<List<u8>>,
  // It reads the words that start from bit `from` up to `limit`.
  from: Size,
  limit: Size,
  next_piece_start: Size,
  // How far the true reading has got.
  boundary: Size,
  // How many of its symbols came before those that the last round confirmed.
  pub readonly passed: ProofOnly<Size> = proof_only(0),
  pub readonly report: Report = Report {},
}

pub fn Rounds.new(code: Code, stream: Stream, plan: Plan, from: Size, limit: Size) -> Rounds {
  proved require plan.suits(code), from <= limit <= stream.bit_count
  claim identical(result.task(), Task { code, stream, from, limit })
    and result.is_between_rounds()
    and result.passed == 0
  claim result.boundary == from and result.report.symbol_count == 0

  room = room_for(code, plan.piece_bits)
  scratch = List.filled(plan.threads, List<u8>())
  Rounds {
    reader: Reader.new(code, stream, plan.style),
    plan,
    scratch,
    last_scratch: scratch,
    room,
    from,
    limit,
    next_piece_start: from,
    boundary: from,
  }
}

pub fn Rounds.is_done(self) -> Bool { @boundary >= @limit and @confirmed.is_empty() }

// Returns what the last round confirmed, or none if there's nothing more to write or to read.
pub fn Rounds.next_batch(self) -> Batch? {
  proved require @is_between_rounds()
  claim @task().is_next(@passed, result) and (result is none) == @is_done()
  claim @report.symbol_count == (result?.end else @passed)

  count = @report.symbol_count
  proof reads_rest(@reader.code, @reader.stream, @from, count, @boundary)
  if @is_done() { return none }
  Batch { end: count, boundary: @boundary, likely_count: @likely_count() }
}

// Returns a little more than how many symbols there are in all, if the rest of the stream is like
// what has been read.
fn Rounds.likely_count(self) -> Size {
  proved require @from + @report.symbol_count <= @boundary <= @reader.stream.bit_count

  if @report.symbol_count == 0 { return 0 }
  all_bits = @reader.stream.bit_count - @from
  expected = Size(i128(@report.symbol_count) * all_bits / (@boundary - @from))
  expected + expected / 16
}

// Decodes a round, while it fills `output` with the symbols of the one before.
pub fn Rounds.next_round(edit self, edit output: [u8]) fails NoWord {
  spec plain = read_from((old self).reader.code, (old self).reader.stream, (old self).from)

  proved require @is_between_rounds(), not @is_done(), @passed + output.size <= @report.symbol_count
  claim identical(@reader, old @reader) and @from == old @from and @limit == old @limit
  claim every i, symbol in output { symbol == plain.symbols.get(old @passed + i) }
  claim if succeeds { @is_between_rounds() and @passed == old @report.symbol_count }
  claim if fails NoWord(stuck) { @task().is_damaged_at(stuck.at) }

  claim if succeeds { 0 <= @work_left() < (old self).work_left() }

  pieces = @next_pieces()
  attempts = @attempt_all(pieces, edit output)
  @confirmed.clear()
  spec guessed = @scratch
  for i, attempt in take attempts {
    invariant @confirmed.size == i
      and identical(@reader, old @reader)
      and identical(@plan, old @plan)
      and @room == old @room
    invariant @scratch.size == guessed.size
      and @has_got_to(start_of(pieces, i, @next_piece_start), old @report.symbol_count)
    invariant every j in i..pieces.size {
      room_of(@scratch, j, @room) == room_of(guessed, j, @room)
    }

    spec before = self
    part = @confirm(attempt, i, pieces[i])
    proof confirms(
      @reader.code,
      @reader.stream,
      @from,
      old @report.symbol_count,
      @confirmed,
      @report.symbol_count,
      before.boundary,
      part,
      @boundary,
    )
    @report.symbol_count += part.size()
    @confirmed.push(part)
  }

  @passed = proof_only(old @report.symbol_count)
  swap(edit @scratch, edit @last_scratch)
}

// Carries the true boundary across the round's piece number `index`, and returns its true symbols.
fn Rounds.confirm(edit self, take attempt: Attempt, index: Size, piece: Piece) -> Confirmed
    fails NoWord {
  proved require @can_confirm(piece),
    attempt.is_for(@reader, piece, room_of(@scratch, index, @room), @room)
  proved require position_after(@reader.code, @reader.stream, @from, @report.symbol_count)
    == @boundary
  claim identical(@reader, old @reader) and @from == old @from and @limit == old @limit
  claim if succeeds { @has_confirmed(old self, result, index, piece) }
  claim if fails NoWord(stuck) { @task().is_damaged_at(stuck.at) }

  Attempt { guess, after, seam: hoped } = take attempt

  // If the piece before was read again, it may not have ended where its guess did.
  found = if after == @boundary {
    hoped
  } else {
    find_seam(@reader, @plan, @boundary, piece, guess)
  }

  match take found {
    some(meeting) => @join(meeting, piece, guess, proof_only(index))
    none => @read_again(index, piece)
  }
}

fn Rounds.next_pieces(edit self) -> List<Piece> {
  proved require @is_set_up(), @next_piece_start <= @limit
  claim identical(self, Rounds { ..old self, next_piece_start: @next_piece_start })
  claim @are_pieces(result, old @next_piece_start)
  claim result.is_empty() == (old @next_piece_start == @limit)
  claim never panics
  claim terminates

  var pieces = List<Piece>()
  while pieces.size < @plan.threads * lane_count and @next_piece_start < @limit {
    start = @next_piece_start
    @next_piece_start = min(start + @plan.piece_bits, @limit)
    pieces.push(Piece { start, limit: @next_piece_start })
  }

  pieces
}

// A guess, and its seam with the reading from bit `after`, which is where the guess before it
// ended. A thread's first guess has none before it.
type Attempt { guess: Guess, after: Size?, seam: Seam? }

fn Rounds.attempt_all(edit self, pieces: [Piece], edit output: [u8]) -> List<Attempt> {
  proved require @is_set_up(),
    are_held(@confirmed, @last_scratch, @room),
    output.size <= symbols_in(@confirmed).size
  proved require pieces.size <= @plan.threads * lane_count,
    every piece in pieces { piece.fits(@reader, @room) }
  proved require @confirmed.size <= @plan.threads * lane_count
  claim identical(self, Rounds { ..old self, scratch: @scratch })
    and @scratch.size == old @scratch.size
  claim output == symbols_in(@confirmed)[..output.size]
  claim result.size == pieces.size and every i, attempt in result {
    attempt.is_for(@reader, pieces[i], room_of(@scratch, i, @room), @room)
  }

  sources = sources_of(@confirmed, @last_scratch, @room)

  // Each thread copies an equal share, at a pace that should end along with its guessing.
  threads = @plan.threads
  share: Size = output.size / threads
  pace: Size = share.ceil_div(@plan.piece_bits.ceil_div(typical_run_bits))
  var by_thread = List.filled(threads, List<Attempt>())
  edit scratch = @scratch[..]
  parallel.each_index(threads, thread => {
    // Each earlier thread has copied its share.
    invariant every i in 0..thread * share { output[i] == symbols_in(@confirmed)[i] }

    own = pieces[min(thread * lane_count, pieces.size)..].first_items(lane_count)
    edit place = output.chunk(thread, share)
    var delivery = Delivery.new(sources, thread * share)
    guesses =
      guess_and_deliver(@reader, own, @room, edit scratch[thread], edit delivery, edit place, pace)
    by_thread[thread] = with_seams(@reader, @plan, own, guesses)
  })

  var odd_bytes = Delivery.new(sources, threads * share)
  odd_bytes.advance(edit output[threads * share..], threads)
  proof attempts_line_up(by_thread, @reader, pieces, @scratch, @room)
  by_thread.flatten()
}

fn sources_of(confirmed: [Confirmed], scratch: [List<u8>], room: Room) -> List<[u8]> {
  proved require are_held(confirmed, scratch, room), confirmed.size <= scratch.size * lane_count
  claim joined(result) == symbols_in(confirmed)
  claim never panics

  var sources = List<[u8]>()
  for i, part in confirmed {
    invariant sources.size == 2 * i and joined(sources) == symbols_in(confirmed[..i])

    kept = scratch[i / lane_count].chunk(i % lane_count, room)[part.first..part.end]
    proof joins_one_more(sources, part.bridge)

    sources.push(part.bridge[..])
    sources.push(kept)
  }

  sources
}

// Guesses at a thread's pieces, and fills `place` from the delivery meanwhile.
fn guess_and_deliver(
  reader: Reader,
  pieces: [Piece],
  room: Room,
  edit scratch: List<u8>,
  edit delivery: Delivery,
  edit place: [u8],
  pace: Size,
) -> List<Guess> {
  proved require pieces.size <= lane_count, every piece in pieces { piece.fits(reader, room) }
  proved require delivery.to == 0, place.size <= delivery.bytes.size
  claim result.size == pieces.size
    and every k, guess in result { guess.is_read(reader, pieces[k], scratch, k * room, room) }
  claim every i, byte in place { byte == (old delivery).bytes[i] }

  guesses = guess_at(reader, pieces, room, edit scratch, () => delivery.advance(edit place, pace))

  delivery.advance(edit place, place.size)
  guesses
}

fn with_seams(reader: Reader, plan: Plan, pieces: [Piece], guesses: [Guess]) -> List<Attempt> {
  proved require guesses.size == pieces.size
  claim result.size == guesses.size and every k, attempt in result {
    attempt.guess == guesses[k] and attempt.has_true_seam(reader, pieces[k])
  }

  List.filled_by(guesses.size, k => {
    guess = guesses[k]
    before = guesses.get(k - 1) else return Attempt { guess, after: none, seam: none }
    Attempt {
      guess,
      after: before.end,
      seam: find_seam(reader, plan, before.end, pieces[k], guess),
    }
  })
}

fn find_seam(reader: Reader, plan: Plan, from: Size, piece: Piece, guess: Guess) -> Seam? {
  claim if result is some(found) {
    found.from == from and found.is_true(reader.code, reader.stream, guess.start, piece.limit)
  }

  limit = min(piece.start + plan.seam_bits, piece.limit)
  seam.find(reader.code, reader.stream, from, guess.start, limit)
}

// Keeps a guess from its seam on. This is the only way that a guessed symbol reaches the output.
fn Rounds.join(
  edit self,
  take seam: Seam,
  piece: Piece,
  guess: Guess,
  index: ProofOnly<Size>,
) -> Confirmed {
  require seam.from == @boundary
  proved require @can_confirm(piece),
    seam.is_true(@reader.code, @reader.stream, guess.start, piece.limit)
  proved require room_of(@scratch, index, @room) is some(room)
    and guess.is_read(@reader, piece, room, 0, @room)
  claim @has_confirmed(old self, result, index, piece)
  claim never panics

  spec guessed = (room_of(@scratch, index, @room) else [])[..guess.count]
  proof seam_confirms_rest(@reader.code, @reader.stream, seam, guess, guessed, piece.limit)
  symbols: ProofOnly<List<u8>> = proof_only(seam.bridge + guessed[seam.skipped..])
  @boundary = guess.end
  @report.joined += 1
  @report.recovery_bits += seam.at - piece.start
  Confirmed { bridge: seam.bridge, first: seam.skipped, end: guess.count, symbols }
}

// Writes over the guess at the round's piece number `index`. This is the only reading that can
// fail.
fn Rounds.read_again(edit self, index: Size, piece: Piece) -> Confirmed fails NoWord {
  proved require @can_confirm(piece), room_of(@scratch, index, @room) is not none
  proved require position_after(@reader.code, @reader.stream, @from, @report.symbol_count)
    == @boundary
  claim identical(@reader, old @reader) and @from == old @from and @limit == old @limit
  claim if succeeds { @has_confirmed(old self, result, index, piece) }
  claim if fails NoWord(stuck) { @task().is_damaged_at(stuck.at) }
  claim never panics

  var lane = Lane { at: @boundary, limit: piece.limit, to: 0 }
  edit room = @scratch[index / lane_count].chunk(index % lane_count, @room)
  spec course = Course { start: @boundary, limit: piece.limit, first: 0, end: @room }
  is_whole = @reader.read(edit lane, edit room, proof_only(course))
  spec written = room
  if not is_whole {
    proof gets_stuck(
      @reader.code,
      @reader.stream,
      @from,
      @report.symbol_count,
      @boundary,
      written[..lane.to],
      lane.at,
    )
    fail NoWord { at: lane.at }
  }

  @boundary = lane.at
  @report.read_again += 1
  Confirmed { bridge: [], first: 0, end: lane.to, symbols: proof_only(written[..lane.to]) }
}
