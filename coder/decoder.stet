// Decodes one stream on many threads.
//
// The stream is taken a round at a time, so that few symbols are waiting to be confirmed. A round
// has three steps:
//
//   1. Each thread guesses at its pieces, in scratch space, and looks for a seam between each guess
//      and the end of the one before.
//   2. One thread carries the true boundary from piece to piece. A seam that starts from it confirms
//      the rest of its guess. A piece that has no seam is read again from the true boundary.
//   3. What was confirmed is copied to the output, by all threads, during the next round's first
//      step.
//
// The parallel loop has one item for each thread, which is what keeps to the caller's limit.

import parallel
import ./code { Code }
import ./course { Course }
import ./delivery { Delivery }
import ./guess { Guess, Piece, guess_at, room_for }
import ./lanes { lane_count, typical_run_bits }
import ./reader { Lane, Reader }
import ./seam { Seam }
import ./stream { Stream }
import ./style { Style, style_for }
import ./uniform { Uniform }

// Larger pieces make threads wait for each other less often, but take more scratch space.
const max_piece_symbols = 1 << 17

// A smaller piece wouldn't be worth a seam.
const min_piece_bits = 1 << 12

// Less than this wouldn't be worth a thread.
const min_thread_bits = 1 << 18

// Looking for a seam is several times slower than reading a piece again, so it's given up after
// this many bits.
const max_seam_bits = 1 << 15

pub type Threads = Int where it >= 1

// No word starts at this bit, or the stream ends inside the one that does. All before it is whole
// words.
pub data NoWord { at: Size }

pub NoWord is Shown {
  fn text(self) -> Text { "no whole word starts at bit {@at}" }
}

// The stream is whole words, but the output is too short for them.
pub data NoRoom { needed: Size }

pub NoRoom is Shown {
  fn text(self) -> Text { "the output needs room for {@needed} symbols" }
}

// How a decoding went. Only `symbol_count` is the same for any number of threads.
pub data Report {
  symbol_count: Size = 0,
  // Pieces whose guess fell into step and was kept.
  joined: Size = 0,
  // How many bits those guesses took to fall into step, in all.
  recovery_bits: Size = 0,
  // Pieces whose guess was thrown away, so that one thread had to read them again.
  read_again: Size = 0,
}

// How the work is divided, which never changes the result.
pub data Plan {
  threads: Threads,
  piece_bits: Size where it > 0,
  seam_bits: Size = max_seam_bits,
  style: Style = :pairs,
  // If there is one, it does the decoding, with no guesses.
  uniform: Uniform? = none,
}

spec fn Plan.suits(self, code: Code) -> Bool { @style.suits(code) }

// Divides a stream evenly into as few rounds as it can.
pub fn plan(code: Code, stream: Stream, threads: Threads) -> Plan {
  (useful_threads, piece_bits) = divide(code, stream.bit_count, threads)
  Plan {
    threads: useful_threads,
    piece_bits,
    style: style_for(code, stream),
    uniform: Uniform.of(code),
  }
}

// Returns how many threads are worth using, and the size of a piece.
fn divide(code: Code, bit_count: Size, threads: Threads) -> (Threads, Size) {
  useful_threads = min(threads, max(1, bit_count / min_thread_bits))
  pieces_per_round = useful_threads * lane_count
  max_piece_bits = max_piece_symbols * code.shortest_length()
  rounds = max(1, bit_count.ceil_div(pieces_per_round).ceil_div(max_piece_bits))
  piece_bits = max(min_piece_bits, bit_count.ceil_div(rounds * pieces_per_round))
  (useful_threads, piece_bits.round_up(code.stride()))
}

pub fn decode(code: Code, stream: Stream, plan: Plan) -> List<u8> fails NoWord {
  proved require plan.suits(code)

  if plan.uniform is some(uniform) {
    var symbols = List.filled(count_uniform(uniform, stream), u8(0))
    _ = decode_uniform(uniform, stream, edit symbols, plan.threads)
    return symbols
  }

  var decoder = Decoder.new(code, stream, plan), output = List<u8>()
  while not decoder.is_done() {
    start = output.size
    output.grow_to(decoder.report.symbol_count, 0)
    decoder.next_round(edit output[start..])
  }

  output
}

pub fn decode_into(code: Code, stream: Stream, edit output: [u8], plan: Plan) -> Report
    fails NoWord | NoRoom {
  proved require plan.suits(code)

  if plan.uniform is some(uniform) {
    needed = count_uniform(uniform, stream)
    if needed > output.size { fail NoRoom { needed } }
    return decode_uniform(uniform, stream, edit output[..needed], plan.threads)
  }

  var decoder = Decoder.new(code, stream, plan), start: Size = 0

  // It reads on when the output is full, or which failure came first would depend on the plan.
  while not decoder.is_done() {
    end = min(decoder.report.symbol_count, output.size)
    decoder.next_round(edit output[start..end])
    start = end
  }

  if decoder.report.symbol_count > output.size {
    fail NoRoom { needed: decoder.report.symbol_count }
  }

  decoder.report
}

fn count_uniform(uniform: Uniform, stream: Stream) -> Size fails NoWord {
  count = stream.bit_count / uniform.length
  if count * uniform.length < stream.bit_count { fail NoWord { at: count * uniform.length } }
  count
}

// Each thread has one piece, which is in step from its start.
fn decode_uniform(uniform: Uniform, stream: Stream, edit output: [u8], threads: Threads) -> Report {
  piece_size = max(1, output.size.ceil_div(threads)).round_up(8)
  output.parallel_chunks(piece_size, (first, edit piece) => uniform.read(stream, first, edit piece))
  Report { symbol_count: output.size, joined: output.size.ceil_div(piece_size) }
}

// A piece's true symbols: the bridge, and then its scratch space from `first` up to `end`.
type Confirmed { bridge: List<u8>, first: Size, end: Size }

fn Confirmed.size(self) -> Size { @bridge.size + @end - @first }

type Decoder {
  reader: Reader,
  plan: Plan,
  // Each thread has its own, in which each of its pieces has `room` bytes.
  scratch: List<List<u8>>,
  room: Size,
  // What the last round confirmed, and the scratch space that it used.
  confirmed: List<Confirmed> = [],
  last_scratch: List<List<u8>>,
  next_piece_start: Size = 0,
  // How far the true reading has got.
  boundary: Size = 0,
  report: Report = Report {},
}

fn Decoder.new(code: Code, stream: Stream, plan: Plan) -> Decoder {
  proved require plan.suits(code)

  room = room_for(code, plan.piece_bits)
  scratch = List.filled(plan.threads, List<u8>())
  Decoder {
    reader: Reader.new(code, stream, plan.style),
    plan,
    scratch,
    last_scratch: scratch,
    room,
  }
}

fn Decoder.is_done(self) -> Bool {
  @boundary == @reader.stream.bit_count and @confirmed.is_empty()
}

// Decodes a round, while it fills `output` with the symbols of the one before.
fn Decoder.next_round(edit self, edit output: [u8]) fails NoWord {
  pieces = @next_pieces()
  attempts = @attempt_all(pieces, edit output)
  @confirmed.clear()
  for i, attempt in take attempts {
    Attempt { guess, after, seam: hoped } = take attempt

    // If the piece before was read again, it may not have ended where its guess did.
    found = if after == @boundary {
      hoped
    } else {
      find_seam(@reader, @plan, @boundary, pieces[i], guess)
    }

    part = match take found {
      some(meeting) => @join(meeting, pieces[i], guess)
      none => @read_again(i, pieces[i])
    }

    @report.symbol_count += part.size()
    @confirmed.push(part)
  }

  swap(edit @scratch, edit @last_scratch)
}

fn Decoder.next_pieces(edit self) -> List<Piece> {
  var pieces = List<Piece>()
  while pieces.size < @plan.threads * lane_count and @next_piece_start < @reader.stream.bit_count {
    start = @next_piece_start
    @next_piece_start = min(start + @plan.piece_bits, @reader.stream.bit_count)
    pieces.push(Piece { start, limit: @next_piece_start })
  }

  pieces
}

// A guess, and its seam with the reading from bit `after`, which is where the guess before it
// ended. A thread's first guess has none before it.
type Attempt { guess: Guess, after: Size?, seam: Seam? }

fn Decoder.attempt_all(edit self, pieces: [Piece], edit output: [u8]) -> List<Attempt> {
  var sources = List<[u8]>()
  for i, part in @confirmed {
    sources.push(part.bridge[..])
    sources.push(@last_scratch[i / lane_count].chunk(i % lane_count, @room)[part.first..part.end])
  }

  // Each thread copies an equal share, at a pace that should end along with its guessing.
  threads = @plan.threads
  share = output.size / threads
  pace = share.ceil_div(@plan.piece_bits.ceil_div(typical_run_bits))
  var by_thread = List.filled(threads, List<Attempt>())
  edit scratch = @scratch[..]
  parallel.each_index(threads, thread => {
    own = pieces[min(thread * lane_count, pieces.size)..].first_items(lane_count)
    edit place = output.chunk(thread, share)
    var delivery = Delivery.new(sources, thread * share)
    guesses =
      guess_at(@reader, own, @room, edit scratch[thread], () => delivery.advance(edit place, pace))
    delivery.advance(edit place, share)
    by_thread[thread] = with_seams(@reader, @plan, own, guesses)
  })

  var odd_bytes = Delivery.new(sources, threads * share)
  odd_bytes.advance(edit output[threads * share..], threads)
  by_thread.flatten()
}

fn with_seams(reader: Reader, plan: Plan, pieces: [Piece], guesses: [Guess]) -> List<Attempt> {
  List.filled_by(guesses.size, k => {
    guess = guesses[k]
    before = guesses.get(k - 1) else return Attempt { guess, after: none, seam: none }
    Attempt {
      guess,
      after: before.end,
      seam: find_seam(reader, plan, before.end, pieces[k], guess),
    }
  })
}

fn find_seam(reader: Reader, plan: Plan, from: Size, piece: Piece, guess: Guess) -> Seam? {
  limit = min(piece.start + plan.seam_bits, piece.limit)
  seam.find(reader.code, reader.stream, from, guess.start, limit)
}

// Keeps a guess from its seam on. This is the only way that a guessed symbol reaches the output.
fn Decoder.join(edit self, take seam: Seam, piece: Piece, guess: Guess) -> Confirmed {
  require seam.from == @boundary

  @boundary = guess.end
  @report.joined += 1
  @report.recovery_bits += seam.at - piece.start
  Confirmed { bridge: seam.bridge, first: seam.skipped, end: guess.count }
}

// Writes over the guess at the round's piece number `index`. This is the only reading that can
// fail.
fn Decoder.read_again(edit self, index: Size, piece: Piece) -> Confirmed fails NoWord {
  var lane = Lane { at: @boundary, limit: piece.limit, to: 0 }
  edit room = @scratch[index / lane_count].chunk(index % lane_count, @room)
  spec course = Course { start: @boundary, limit: piece.limit, first: 0, end: @room }
  if not @reader.read(edit lane, edit room, proof_only(course)) { fail NoWord { at: lane.at } }
  @boundary = lane.at
  @report.read_again += 1
  Confirmed { bridge: [], first: 0, end: lane.to }
}
