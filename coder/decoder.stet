// Decodes one stream on many threads.
//
// The stream is taken a round at a time, so that the symbols that are waiting to be confirmed stay
// in the processor's cache. A round has four steps, and only the third is left to one thread:
//
//   1. Guess at each piece, in scratch space.
//   2. Look for a seam between each guess and the end of the one before.
//   3. Carry the true boundary from piece to piece. A seam that starts from it confirms the rest of
//      its guess. A piece that has no seam is read again from the true boundary.
//   4. Copy what was confirmed to the output.
//
// Each parallel loop has one item for each thread, which is what keeps to the caller's limit.

import parallel
import ./code { Code }
import ./guess { Guess, Piece, guess_at, room_for }
import ./reader { Lane, Reader, lane_count }
import ./seam { Seam }
import ./stream { Stream }

// Larger pieces make threads wait for each other less often, but a round has to fit in the cache.
const max_piece_bits = 1 << 20

// A smaller piece wouldn't be worth a seam.
const min_piece_bits = 1 << 12

// Looking for a seam is several times slower than reading a piece again, so it's given up after
// this many bits.
const max_seam_bits = 1 << 15

pub type Threads = Int where it >= 1

// No word starts at this bit, or the stream ends inside the one that does. All before it is whole
// words.
pub data NoWord { at: Size }

pub NoWord is Shown {
  fn text(self) -> Text { "no whole word starts at bit {@at}" }
}

// The stream is whole words, but the output is too short for them.
pub data NoRoom { needed: Size }

pub NoRoom is Shown {
  fn text(self) -> Text { "the output needs room for {@needed} symbols" }
}

// How a decoding went. Only `symbol_count` is the same for any number of threads.
pub data Report {
  symbol_count: Size = 0,
  // Pieces whose guess fell into step and was kept.
  joined: Size = 0,
  // How many bits those guesses took to fall into step, in all.
  recovery_bits: Size = 0,
  // Pieces whose guess was thrown away, so that one thread had to read them again.
  read_again: Size = 0,
}

// How the work is divided, which never changes the result.
pub data Plan { threads: Threads, piece_bits: Size where it > 0, seam_bits: Size = max_seam_bits }

// Divides a stream evenly into as few rounds as it can.
pub fn plan(code: Code, bit_count: Size, threads: Threads) -> Plan {
  useful_threads = min(threads, max(1, bit_count / (lane_count * min_piece_bits)))
  pieces_per_round = useful_threads * lane_count
  rounds = max(1, bit_count.ceil_div(pieces_per_round).ceil_div(max_piece_bits))
  piece_bits = max(1, bit_count.ceil_div(rounds * pieces_per_round))
  Plan { threads: useful_threads, piece_bits: piece_bits.round_up(code.stride()) }
}

pub fn decode(code: Code, stream: Stream, plan: Plan) -> List<u8> fails NoWord {
  var decoder = Decoder.new(code, stream, plan), output = List<u8>()
  while decoder.next_round() is some(parts) {
    start = output.size
    output.grow_to(decoder.report.symbol_count, 0)
    decoder.copy_out(parts, edit output[start..])
  }

  output
}

pub fn decode_into(code: Code, stream: Stream, edit output: [u8], plan: Plan) -> Report
    fails NoWord | NoRoom {
  var decoder = Decoder.new(code, stream, plan), start: Size = 0

  // It reads on when the output is full, or which failure came first would depend on the plan.
  while decoder.next_round() is some(parts) {
    end = decoder.report.symbol_count
    if end <= output.size { decoder.copy_out(parts, edit output[start..end]) }
    start = end
  }

  if start > output.size { fail NoRoom { needed: start } }
  decoder.report
}

// A piece's true symbols: the bridge, and then its scratch space from `first` up to `end`.
type Confirmed { bridge: List<u8>, first: Size, end: Size }

fn Confirmed.size(self) -> Size { @bridge.size + @end - @first }

type Decoder {
  reader: Reader,
  plan: Plan,
  // Each piece of a round has `room` bytes of this.
  scratch: List<u8>,
  room: Size,
  // How many symbols a guess had in the last round, on average.
  typical_count: Size = 0,
  next_piece_start: Size = 0,
  // How far the true reading has got.
  boundary: Size = 0,
  report: Report = Report {},
}

fn Decoder.new(code: Code, stream: Stream, plan: Plan) -> Decoder {
  room = room_for(code, plan.piece_bits)
  scratch = List.filled(plan.threads * lane_count * room, u8(0))
  Decoder { reader: Reader.new(code, stream), plan, scratch, room }
}

// Decodes a round, and returns where each piece's symbols are, or none if the stream has ended.
fn Decoder.next_round(edit self) -> List<Confirmed>? fails NoWord {
  if @boundary == @reader.stream.bit_count { return none }
  pieces = @next_pieces()
  guesses = @guess_at_all(pieces)
  var seams = @find_all_seams(pieces, guesses)

  // The last pieces may be past the end of the stream.
  seams.truncate(pieces.count(piece => piece.start < piece.limit))
  var parts = List<Confirmed>()
  for i, hoped in take seams {
    // If the piece before was read again, it may not have ended where its guess did.
    is_from_boundary = i == 0 or guesses[i - 1].end == @boundary
    found = if is_from_boundary { hoped } else { @find_seam(@boundary, pieces[i], guesses[i]) }
    part = match take found {
      some(seam) => @join(seam, pieces[i], guesses[i])
      none => @read_again(i, pieces[i])
    }

    @report.symbol_count += part.size()
    parts.push(part)
  }

  parts
}

fn Decoder.next_pieces(edit self) -> List<Piece> {
  List.filled_by(@plan.threads * lane_count, _ => {
    start = @next_piece_start
    @next_piece_start = min(start + @plan.piece_bits, @reader.stream.bit_count)
    Piece { start, limit: @next_piece_start }
  })
}

fn Decoder.guess_at_all(edit self, pieces: [Piece]) -> List<Guess> {
  bounds = List.filled_by(@plan.threads + 1, thread => thread * lane_count * @room)
  by_thread = parallel.map_parts(edit @scratch, bounds, (thread, edit share) => {
    // The zeros are never read. This space may still be in the cache of the core that copied it
    // out, and one fill takes it back far sooner than the lookups' small stores would. Without
    // this, decoding on four cores took twice as long.
    for lane in 0..lane_count { share.chunk(lane, @room)[..@typical_count].fill(0) }
    guess_at(@reader, pieces.chunk(thread, lane_count), edit share)
  })

  guesses = by_thread.flatten()
  @typical_count = guesses.sum(guess => guess.count) / guesses.size
  guesses
}

// Looks for each piece's seam in the hope that the guess before it ends at a true boundary.
fn Decoder.find_all_seams(self, pieces: [Piece], guesses: [Guess]) -> List<Seam?> {
  by_thread = parallel.filled_by(@plan.threads, thread => {
    List.filled_by(lane_count, lane => {
      i = thread * lane_count + lane
      @find_seam(if i == 0 { @boundary } else { guesses[i - 1].end }, pieces[i], guesses[i])
    })
  })

  by_thread.flatten()
}

fn Decoder.find_seam(self, from: Size, piece: Piece, guess: Guess) -> Seam? {
  limit = min(piece.start + @plan.seam_bits, piece.limit)
  seam.find(@reader.code, @reader.stream, from, guess.start, limit)
}

// Keeps a guess from its seam on. This is the only way that a guessed symbol reaches the output.
fn Decoder.join(edit self, take seam: Seam, piece: Piece, guess: Guess) -> Confirmed {
  require seam.from == @boundary

  @boundary = guess.end
  @report.joined += 1
  @report.recovery_bits += seam.at - piece.start
  Confirmed { bridge: seam.bridge, first: seam.skipped, end: guess.count }
}

// Writes over the guess at the round's piece number `index`. This is the only reading that can
// fail.
fn Decoder.read_again(edit self, index: Size, piece: Piece) -> Confirmed fails NoWord {
  var lane = Lane { at: @boundary, limit: piece.limit, to: 0 }
  if not @reader.read(edit lane, edit @scratch.chunk(index, @room)) { fail NoWord { at: lane.at } }
  @boundary = lane.at
  @report.read_again += 1
  Confirmed { bridge: [], first: 0, end: lane.to }
}

// Fills `output` with the latest round's symbols.
fn Decoder.copy_out(self, parts: [Confirmed], edit output: [u8]) {
  shares = parts.chunks(lane_count).list()
  var bounds: List<Int> = [0]
  for thread, share in shares { bounds.push(bounds[thread] + share.sum(part => part.size())) }
  parallel.parts(edit output, bounds, (thread, edit place) => {
    var to: Size = 0
    for lane, part in shares[thread] {
      kept = @scratch.chunk(thread * lane_count + lane, @room)[part.first..part.end]
      place[to..to + part.bridge.size].copy_from(part.bridge)
      place[to + part.bridge.size..to + part.size()].copy_from(kept)
      to += part.size()
    }
  })
}
