// Decodes one stream on many threads.
//
// The stream is taken a round at a time, so that few symbols are waiting to be confirmed. A round
// has three steps:
//
//   1. Each thread guesses at its pieces, in scratch space, and looks for a seam between each guess
//      and the end of the one before.
//   2. One thread carries the true boundary from piece to piece. A seam that starts from it confirms
//      the rest of its guess. A piece that has no seam is read again from the true boundary.
//   3. What was confirmed is copied to the output, by all threads, during the next round's first
//      step.
//
// The parallel loop has one item for each thread, which is what keeps to the caller's limit.

part proofs/decoder

import parallel
import ./code { Code, max_length }
import ./course { Course, has_room, starts_out }
import ./delivery { Delivery, joined, joins_one_more }
import ./guess { Guess, Piece, Room, guess_at, room_for }
import ./lanes { lane_count, typical_run_bits }
import ./plan { Plan, Threads, UsedThreads, max_piece_bits }
import ./reader { Lane, Reader }
import ./reading {
  goes_on, leads_to, moves_on, position_after, read_from, reads, reads_excerpt, reads_rest,
  stops_within, symbol_after,
}
import ./seam { Seam }
import ./stream { Stream }
import ./uniform { Uniform, reads_uniform }

// Less than this is read sooner a word at a time than a table can be built for it.
const min_planned_bits = 1 << 14

// No word starts at this bit, or the stream ends inside the one that does. All before it is whole
// words.
pub data NoWord { at: Size }

pub NoWord is Shown {
  fn text(self) -> Text { "no whole word starts at bit {@at}" }
}

// The stream is whole words, but the output is too short for them.
pub data NoRoom { needed: Size }

pub NoRoom is Shown {
  fn text(self) -> Text { "the output needs room for {@needed} symbols" }
}

// How a decoding went. Only `symbol_count` is the same for any number of threads.
pub data Report {
  symbol_count: Size = 0,
  // Pieces whose guess fell into step and was kept.
  joined: Size = 0,
  // How many bits those guesses took to fall into step, in all.
  recovery_bits: Size = 0,
  // Pieces whose guess was thrown away, so that one thread had to read them again.
  read_again: Size = 0,
}

pub fn decode(code: Code, stream: Stream, plan: Plan) -> List<u8> fails NoWord {
  spec plain = read_from(code, stream, 0)

  proved require plan.suits(code)
  claim if plain.end == stream.bit_count {
    succeeds and result == plain.symbols
  } else {
    fails NoWord(stuck) and stuck.at == plain.end
  }

  if plan.uniform is some(uniform) {
    proof reads_uniform(uniform, code, stream)
    var symbols = List.filled(count_uniform(uniform, stream), u8(0))
    _ = decode_uniform(uniform, stream, edit symbols, plan.threads)
    return symbols
  }

  var decoder = Decoder.new(code, stream, plan, 0, stream.bit_count), output = List<u8>()
  while not decoder.is_done() {
    // The output has the true symbols from every round but the last.
    invariant decoder.is_for(code, stream, 0, stream.bit_count)
      and decoder.is_between_rounds(output.size)
    invariant output == plain.symbols[..output.size]
    decreases (stream.bit_count - decoder.next_piece_start, decoder.confirmed.size)

    start = output.size
    output.grow_to(decoder.report.symbol_count, 0)
    decoder.next_round(edit output[start..], proof_only(start))
  }

  proof has_finished(decoder, output.size)
  output
}

pub fn decode_into(code: Code, stream: Stream, edit output: [u8], plan: Plan) -> Report
    fails NoWord | NoRoom {
  spec plain = read_from(code, stream, 0)

  proved require plan.suits(code)
  claim if plain.end != stream.bit_count {
    fails NoWord(stuck) and stuck.at == plain.end
  } else if plain.symbols.size > output.size {
    fails NoRoom(short) and short.needed == plain.symbols.size
  } else {
    succeeds and result.symbol_count == plain.symbols.size and plain.symbols.is_prefix_of(output)
  }

  claim every i, byte in output { byte == (old output)[i] or byte == plain.symbols.get(i) }

  if plan.uniform is some(uniform) {
    proof reads_uniform(uniform, code, stream)
    needed = count_uniform(uniform, stream)
    if needed > output.size { fail NoRoom { needed } }
    return decode_uniform(uniform, stream, edit output[..needed], plan.threads)
  }

  var decoder = Decoder.new(code, stream, plan, 0, stream.bit_count), start: Size = 0
  spec var passed = 0

  // It reads on when the output is full, or which failure came first would depend on the plan.
  while not decoder.is_done() {
    // The output has the true symbols from every round but the last, and is otherwise as it was.
    invariant decoder.is_for(code, stream, 0, stream.bit_count)
      and decoder.is_between_rounds(passed)
    invariant start == min(passed, output.size)
    invariant every i, byte in output {
      byte == if i < start { plain.symbols[i] } else { (old output)[i] }
    }

    decreases (stream.bit_count - decoder.next_piece_start, decoder.confirmed.size)

    spec count = decoder.report.symbol_count
    end = min(decoder.report.symbol_count, output.size)
    decoder.next_round(edit output[start..end], proof_only(passed))
    start = end
    spec passed = count
  }

  proof has_finished(decoder, passed)
  if decoder.report.symbol_count > output.size {
    fail NoRoom { needed: decoder.report.symbol_count }
  }

  decoder.report
}

// Reads from bit `from` for as long as there are whole words, and adds their symbols to `output`.
// Returns the bit where it stopped.
pub fn decode_from(
  code: Code,
  stream: Stream,
  from: Size,
  edit output: List<u8>,
  threads: Threads,
) -> Size {
  spec plain = read_from(code, stream, from)

  proved require from <= stream.bit_count
  claim output == old output + plain.symbols and result == plain.end
  claim from + plain.symbols.size <= result <= stream.bit_count
  claim never panics except ["deep recursion"]
  claim terminates

  proof stops_within(code, stream, from)
  var at = from
  if stream.bit_count - from >= min_planned_bits {
    at = decode_most(code, stream, from, edit output, Plan.of(code, stream, threads))
  }

  while code.match_at(stream, at) is some(word) {
    invariant leads_to(code, stream, old output, from, output, at)
    decreases stream.bit_count - at

    output.push(word.symbol)
    at += word.length
  }

  at
}

// The same, but it may stop sooner: a few words from the end, or at the start of a damaged round.
fn decode_most(code: Code, stream: Stream, from: Size, edit output: List<u8>, plan: Plan) -> Size {
  proved require plan.suits(code), from <= stream.bit_count
  claim leads_to(code, stream, old output, from, output, result)
  claim never panics except ["deep recursion"]
  claim terminates

  if plan.uniform is some(uniform) {
    return decode_uniform_from(uniform, code, stream, from, edit output, plan.threads)
  }

  spec plain = read_from(code, stream, from)

  // The stream may end inside a word. A guess would get stuck there, and be thrown away.
  limit = max(from, stream.bit_count - max_length)
  var decoder = Decoder.new(code, stream, plan, from, limit)
  first = output.size
  var at = from, end = first
  while not decoder.is_done() {
    // The output has the true symbols from every round but the last, which end at bit `at`.
    invariant decoder.is_for(code, stream, from, limit) and decoder.is_between_rounds(end - first)
    invariant first <= end <= output.size
      and output[..end] == old output + plain.symbols[..end - first]
    invariant position_after(code, stream, from, end - first) == at and at <= stream.bit_count
    decreases (limit - decoder.next_piece_start, decoder.confirmed.size)

    (start, count) = (end, decoder.report.symbol_count)
    (at, end) = (decoder.boundary, first + count)
    if start == first and count > 0 {
      make_room(edit output, likely_count(count, stream, from, at))
    }

    output.grow_to(end, 0)
    decoder.next_round(edit output[start..end], proof_only(start - first)) catch _ { break }
  }

  proof reads_rest(code, stream, from, end - first, at)
  output.truncate(end)
  at
}

// Returns a little more than how many symbols there are from bit `from` on, if the rest are like
// the `count` that end at bit `at`.
fn likely_count(count: Size, stream: Stream, from: Size, at: Size) -> Size {
  proved require count > 0, from + count <= at <= stream.bit_count

  expected = Size(i128(count) * (stream.bit_count - from) / (at - from))
  expected + expected / 16
}

// Adds zeros to a list that's nearly empty. Growing it instead would make decoding on four threads
// take half as long again, since a new list is cleared much sooner.
fn make_room(edit output: List<u8>, more: Size) {
  claim output.size == old output.size + more and (old output).is_prefix_of(output)

  var larger = List.filled(output.size + more, u8(0))
  larger[..output.size].copy_from(output)
  output = larger
}

fn decode_uniform_from(
  uniform: Uniform,
  code: Code,
  stream: Stream,
  from: Size,
  edit output: List<u8>,
  threads: UsedThreads,
) -> Size {
  proved require uniform.is_for(code), from <= stream.bit_count
  claim leads_to(code, stream, old output, from, output, result)
  claim never panics
  claim terminates

  // Every eighth word of a stream starts at a whole byte.
  var at = from
  while at % 8 != 0 {
    invariant leads_to(code, stream, old output, from, output, at)
    decreases stream.bit_count - at

    word = code.match_at(stream, at) else return at
    output.push(word.symbol)
    at += word.length
  }

  rest = Stream { bytes: stream.bytes[at / 8..], bit_count: stream.bit_count - at }
  (start, count) = (output.size, rest.bit_count / uniform.length)
  proof {
    reads_uniform(uniform, code, rest)
    reads_excerpt(code, rest, stream, at, 0)
  }

  make_room(edit output, count)
  _ = decode_uniform(uniform, rest, edit output[start..], threads)
  at + count * uniform.length
}

fn count_uniform(uniform: Uniform, stream: Stream) -> Size fails NoWord {
  count = stream.bit_count / uniform.length
  if count * uniform.length < stream.bit_count { fail NoWord { at: count * uniform.length } }
  count
}

// Each thread has one piece, which is in step from its start.
fn decode_uniform(
  uniform: Uniform,
  stream: Stream,
  edit output: [u8],
  threads: UsedThreads,
) -> Report {
  proved require output.size * uniform.length <= stream.bit_count
  claim result.symbol_count == output.size
    and every i, symbol in output { symbol == uniform.symbol_at(stream, i) }
  claim never panics

  piece_size = max(1, output.size.ceil_div(threads)).round_up(8)
  output.parallel_chunks(piece_size, (first, edit piece) => {
    invariant every i in 0..min(first, output.size) { output[i] == uniform.symbol_at(stream, i) }

    uniform.read(stream, first, edit piece)
  })

  Report { symbol_count: output.size, joined: output.size.ceil_div(piece_size) }
}

// A piece's true symbols: the bridge, and then its scratch space from `first` up to `end`.
type Confirmed { bridge: List<u8>, first: Size, end: Size, symbols: ProofOnly<List<u8>> }

fn Confirmed.size(self) -> Size { @bridge.size + @end - @first }

type Decoder {
  reader: Reader,
  plan: Plan,
  // Each thread has its own, in which each of its pieces has `room` bytes.
  scratch: List<List<u8>>,
  room: Room,
  // What the last round confirmed, and the scratch space that it used.
  confirmed: List<Confirmed> = [],
  last_scratch: List<List<u8>>,
  // It reads the words that start from bit `from` up to `limit`.
  from: ProofOnly<Size>,
  limit: Size,
  next_piece_start: Size,
  // How far the true reading has got.
  boundary: Size,
  report: Report = Report {},
}

fn Decoder.new(code: Code, stream: Stream, plan: Plan, from: Size, limit: Size) -> Decoder {
  proved require plan.suits(code), from <= limit <= stream.bit_count
  claim result.is_for(code, stream, from, limit) and result.is_between_rounds(0)
  claim result.boundary == from and result.report.symbol_count == 0

  room = room_for(code, plan.piece_bits)
  scratch = List.filled(plan.threads, List<u8>())
  Decoder {
    reader: Reader.new(code, stream, plan.style),
    plan,
    scratch,
    last_scratch: scratch,
    room,
    from: proof_only(from),
    limit,
    next_piece_start: from,
    boundary: from,
  }
}

fn Decoder.is_done(self) -> Bool { @boundary >= @limit and @confirmed.is_empty() }

// Decodes a round, while it fills `output` with the symbols of the one before. `passed` is how many
// came before those.
fn Decoder.next_round(edit self, edit output: [u8], passed: ProofOnly<Int>) fails NoWord {
  spec plain = read_from((old self).reader.code, (old self).reader.stream, (old self).from)

  proved require @is_between_rounds(passed),
    passed + output.size <= @report.symbol_count or output.is_empty()
  claim identical(@reader, old @reader) and @from == old @from and @limit == old @limit
  claim every i, symbol in output { symbol == plain.symbols.get(passed + i) }
  claim if succeeds { @is_between_rounds(old @report.symbol_count) }
  claim if fails NoWord(stuck) {
    stuck.at == plain.end and plain.end < @reader.stream.bit_count
  }

  claim if succeeds {
    @next_piece_start > old @next_piece_start
      or (@next_piece_start == old @next_piece_start
        and @boundary == old @boundary
        and @boundary >= @limit
        and @confirmed.is_empty())
  }

  pieces = @next_pieces()
  attempts = @attempt_all(pieces, edit output)
  @confirmed.clear()
  spec guessed = @scratch
  for i, attempt in take attempts {
    invariant @confirmed.size == i
      and identical(@reader, old @reader)
      and identical(@plan, old @plan)
      and @room == old @room
    invariant @scratch.size == guessed.size
      and @has_got_to(start_of(pieces, i, @next_piece_start), old @report.symbol_count)
    invariant are_held(@confirmed, @scratch, @room)
    invariant every j in i..pieces.size {
      room_of(@scratch, j, @room) == room_of(guessed, j, @room)
    }

    spec before = self
    part = @confirm(attempt, i, pieces[i])
    proof confirms(
      @reader.code,
      @reader.stream,
      @from,
      old @report.symbol_count,
      @confirmed,
      @report.symbol_count,
      before.boundary,
      part,
      @boundary,
    )
    @report.symbol_count += part.size()
    @confirmed.push(part)
  }

  swap(edit @scratch, edit @last_scratch)
}

// Carries the true boundary across the round's piece number `index`, and returns its true symbols.
fn Decoder.confirm(edit self, take attempt: Attempt, index: Size, piece: Piece) -> Confirmed
    fails NoWord {
  proved require @can_confirm(piece),
    attempt.is_for(@reader, piece, room_of(@scratch, index, @room), @room)
  proved require position_after(@reader.code, @reader.stream, @from, @report.symbol_count)
    == @boundary
  claim identical(@reader, old @reader) and @from == old @from and @limit == old @limit
  claim if succeeds { @has_confirmed(old self, result, index, piece) }
  claim if fails NoWord(stuck) { is_damaged_at(@reader.code, @reader.stream, @from, stuck.at) }

  Attempt { guess, after, seam: hoped } = take attempt

  // If the piece before was read again, it may not have ended where its guess did.
  found = if after == @boundary {
    hoped
  } else {
    find_seam(@reader, @plan, @boundary, piece, guess)
  }

  match take found {
    some(meeting) => @join(meeting, piece, guess, proof_only(index))
    none => @read_again(index, piece)
  }
}

fn Decoder.next_pieces(edit self) -> List<Piece> {
  proved require @is_set_up(), @next_piece_start <= @limit
  claim identical(self, Decoder { ..old self, next_piece_start: @next_piece_start })
  claim @are_pieces(result, old @next_piece_start)
  claim result.is_empty() == (old @next_piece_start == @limit)
  claim never panics
  claim terminates

  var pieces = List<Piece>()
  while pieces.size < @plan.threads * lane_count and @next_piece_start < @limit {
    start = @next_piece_start
    @next_piece_start = min(start + @plan.piece_bits, @limit)
    pieces.push(Piece { start, limit: @next_piece_start })
  }

  pieces
}

// A guess, and its seam with the reading from bit `after`, which is where the guess before it
// ended. A thread's first guess has none before it.
type Attempt { guess: Guess, after: Size?, seam: Seam? }

fn Decoder.attempt_all(edit self, pieces: [Piece], edit output: [u8]) -> List<Attempt> {
  proved require @is_set_up(),
    are_held(@confirmed, @last_scratch, @room),
    output.size <= symbols_in(@confirmed).size
  proved require pieces.size <= @plan.threads * lane_count,
    every piece in pieces { piece.fits(@reader, @room) }
  proved require @confirmed.size <= @plan.threads * lane_count
  claim identical(self, Decoder { ..old self, scratch: @scratch })
    and @scratch.size == old @scratch.size
  claim output == symbols_in(@confirmed)[..output.size]
  claim result.size == pieces.size and every i, attempt in result {
    attempt.is_for(@reader, pieces[i], room_of(@scratch, i, @room), @room)
  }

  sources = sources_of(@confirmed, @last_scratch, @room)

  // Each thread copies an equal share, at a pace that should end along with its guessing.
  threads = @plan.threads
  share: Size = output.size / threads
  pace: Size = share.ceil_div(@plan.piece_bits.ceil_div(typical_run_bits))
  var by_thread = List.filled(threads, List<Attempt>())
  edit scratch = @scratch[..]
  parallel.each_index(threads, thread => {
    // Each earlier thread has copied its share, and has a plain reading of each of its pieces.
    invariant every i in 0..thread * share { output[i] == symbols_in(@confirmed)[i] }
    invariant every t in 0..thread {
      are_attempts(by_thread[t], @reader, pieces_for(pieces, t), scratch[t], @room)
    }

    own = pieces[min(thread * lane_count, pieces.size)..].first_items(lane_count)
    edit place = output.chunk(thread, share)
    var delivery = Delivery.new(sources, thread * share)
    guesses =
      guess_and_deliver(@reader, own, @room, edit scratch[thread], edit delivery, edit place, pace)
    by_thread[thread] = with_seams(@reader, @plan, own, guesses)
  })

  var odd_bytes = Delivery.new(sources, threads * share)
  odd_bytes.advance(edit output[threads * share..], threads)
  proof attempts_line_up(by_thread, @reader, pieces, @scratch, @room)
  by_thread.flatten()
}

fn sources_of(confirmed: [Confirmed], scratch: [List<u8>], room: Room) -> List<[u8]> {
  proved require are_held(confirmed, scratch, room), confirmed.size <= scratch.size * lane_count
  claim joined(result) == symbols_in(confirmed)
  claim never panics

  var sources = List<[u8]>()
  for i, part in confirmed {
    invariant sources.size == 2 * i and joined(sources) == symbols_in(confirmed[..i])

    kept = scratch[i / lane_count].chunk(i % lane_count, room)[part.first..part.end]
    proof joins_one_more(sources, part.bridge)

    sources.push(part.bridge[..])
    sources.push(kept)
  }

  sources
}

// Guesses at a thread's pieces, and fills `place` from the delivery meanwhile.
fn guess_and_deliver(
  reader: Reader,
  pieces: [Piece],
  room: Room,
  edit scratch: List<u8>,
  edit delivery: Delivery,
  edit place: [u8],
  pace: Size,
) -> List<Guess> {
  proved require pieces.size <= lane_count, every piece in pieces { piece.fits(reader, room) }
  proved require delivery.to == 0, place.size <= delivery.bytes.size
  claim result.size == pieces.size
    and every k, guess in result { guess.is_read(reader, pieces[k], scratch, k * room, room) }
  claim every i, byte in place { byte == (old delivery).bytes[i] }

  spec bytes = delivery.bytes
  guesses = guess_at(reader, pieces, room, edit scratch, () => {
    invariant delivery.bytes == bytes and delivery.has_reached(place)

    delivery.advance(edit place, pace)
  })

  delivery.advance(edit place, place.size)
  guesses
}

fn with_seams(reader: Reader, plan: Plan, pieces: [Piece], guesses: [Guess]) -> List<Attempt> {
  proved require guesses.size == pieces.size
  claim result.size == guesses.size and every k, attempt in result {
    attempt.guess == guesses[k] and attempt.has_true_seam(reader, pieces[k])
  }

  List.filled_by(guesses.size, k => {
    guess = guesses[k]
    before = guesses.get(k - 1) else return Attempt { guess, after: none, seam: none }
    Attempt {
      guess,
      after: before.end,
      seam: find_seam(reader, plan, before.end, pieces[k], guess),
    }
  })
}

fn find_seam(reader: Reader, plan: Plan, from: Size, piece: Piece, guess: Guess) -> Seam? {
  claim if result is some(found) {
    found.from == from and found.is_true(reader.code, reader.stream, guess.start, piece.limit)
  }

  limit = min(piece.start + plan.seam_bits, piece.limit)
  seam.find(reader.code, reader.stream, from, guess.start, limit)
}

// Keeps a guess from its seam on. This is the only way that a guessed symbol reaches the output.
fn Decoder.join(
  edit self,
  take seam: Seam,
  piece: Piece,
  guess: Guess,
  index: ProofOnly<Size>,
) -> Confirmed {
  require seam.from == @boundary
  proved require @can_confirm(piece),
    seam.is_true(@reader.code, @reader.stream, guess.start, piece.limit)
  proved require room_of(@scratch, index, @room) is some(room)
    and guess.is_read(@reader, piece, room, 0, @room)
  claim @has_confirmed(old self, result, index, piece)
  claim never panics

  spec guessed = (room_of(@scratch, index, @room) else [])[..guess.count]
  proof seam_confirms_rest(@reader.code, @reader.stream, seam, guess, guessed, piece.limit)
  symbols: ProofOnly<List<u8>> = proof_only(seam.bridge + guessed[seam.skipped..])
  @boundary = guess.end
  @report.joined += 1
  @report.recovery_bits += seam.at - piece.start
  Confirmed { bridge: seam.bridge, first: seam.skipped, end: guess.count, symbols }
}

// Writes over the guess at the round's piece number `index`. This is the only reading that can
// fail.
fn Decoder.read_again(edit self, index: Size, piece: Piece) -> Confirmed fails NoWord {
  proved require @can_confirm(piece), room_of(@scratch, index, @room) is not none
  proved require position_after(@reader.code, @reader.stream, @from, @report.symbol_count)
    == @boundary
  claim identical(@reader, old @reader) and @from == old @from and @limit == old @limit
  claim if succeeds { @has_confirmed(old self, result, index, piece) }
  claim if fails NoWord(stuck) { is_damaged_at(@reader.code, @reader.stream, @from, stuck.at) }
  claim never panics

  var lane = Lane { at: @boundary, limit: piece.limit, to: 0 }
  edit room = @scratch[index / lane_count].chunk(index % lane_count, @room)
  spec course = Course { start: @boundary, limit: piece.limit, first: 0, end: @room }
  proof starts_out(course, @reader.code, @reader.stream, room)
  is_whole = @reader.read(edit lane, edit room, proof_only(course))
  spec written = room
  if not is_whole {
    proof gets_stuck(
      @reader.code,
      @reader.stream,
      @from,
      @report.symbol_count,
      @boundary,
      written[..lane.to],
      lane.at,
    )
    fail NoWord { at: lane.at }
  }

  @boundary = lane.at
  @report.read_again += 1
  Confirmed { bridge: [], first: 0, end: lane.to, symbols: proof_only(written[..lane.to]) }
}
