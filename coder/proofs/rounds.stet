part of rounds

// The part of the scratch space that's for the round's piece number `index`.
spec fn room_of(scratch: [List<u8>], index: Int, room: Int) -> [u8]? {
  opaque

  claim if result is some(bytes) { bytes.size == room }

  if index < 0 or room < 0 { return none }
  own = try scratch.get(index / lane_count)
  first = index % lane_count * room
  if first + room <= own.size { own[first..first + room] } else { none }
}

// All the symbols that some pieces have confirmed.
spec fn symbols_in(confirmed: [Confirmed]) -> [u8] {
  opaque
  last = confirmed.last() else return []
  symbols_in(confirmed[..confirmed.size - 1]) + last.symbols
}

spec fn Confirmed.is_in(self, room: [u8]?) -> Bool {
  room is some(bytes) and @first <= @end <= bytes.size and @symbols == @bridge + bytes[@first..@end]
}

spec fn are_held(confirmed: [Confirmed], scratch: [List<u8>], room: Int) -> Bool {
  every i, part in confirmed { part.is_in(room_of(scratch, i, room)) }
}

pub spec fn Rounds.task(self) -> Task {
  Task { code: @reader.code, stream: @reader.stream, from: @from, limit: @limit }
}

spec fn Rounds.is_set_up(self) -> Bool {
  @limit <= @reader.stream.bit_count
    and max_length <= @plan.piece_bits <= max_piece_bits
    and @scratch.size == @plan.threads
    and @last_scratch.size == @plan.threads
    and has_room(@reader.code, @plan.piece_bits, @room)
}

// Whether a plain reading from bit `from` is at `boundary` after `count` symbols, and those after
// its first `passed` are the confirmed ones.
spec fn is_true_so_far(
  code: Code,
  stream: Stream,
  from: Int,
  passed: Int,
  confirmed: [Confirmed],
  count: Int,
  boundary: Int,
) -> Bool {
  plain = read_from(code, stream, from)
  position_after(code, stream, from, count) == boundary
    and 0 <= passed <= count <= plain.symbols.size
    and 0 <= from
    and from + count <= boundary
    and symbols_in(confirmed) == plain.symbols[passed..count]
}

// Whether the true boundary has been carried across every piece before bit `start`.
spec fn Rounds.has_got_to(self, start: Int, passed: Int) -> Bool {
  start <= @boundary <= @reader.stream.bit_count
    and @has_counted_to(start)
    and is_true_so_far(
      @reader.code, @reader.stream, @from, passed, @confirmed, @report.symbol_count, @boundary,
    )
}

// The last piece may be shorter than the word that runs past the limit.
spec fn Rounds.has_counted_to(self, bits: Int) -> Bool {
  @report.joined + @report.read_again <= bits
    and @report.recovery_bits <= 2 * bits + if bits < @limit { 0 } else { max_length }
}

pub spec fn Rounds.is_between_rounds(self) -> Bool {
  @is_set_up()
    and @next_piece_start <= @limit
    and @has_got_to(@next_piece_start, @passed)
    and @confirmed.size <= @plan.threads * lane_count
    and are_held(@confirmed, @last_scratch, @room)
}

pub spec fn Rounds.work_left(self) -> Int { @limit - @next_piece_start + Int(not @is_done()) }

spec fn start_of(pieces: [Piece], i: Int, end: Int) -> Int { pieces.get(i)?.start else end }

// Whether these pieces follow each other from bit `start` to the start of the next.
spec fn Rounds.are_pieces(self, pieces: [Piece], start: Int) -> Bool {
  pieces.size <= @plan.threads * lane_count
    and @next_piece_start <= @limit
    and start_of(pieces, 0, @next_piece_start) == start
    and start + pieces.size <= @next_piece_start
    and every i, piece in pieces {
      piece.limit == start_of(pieces, i + 1, @next_piece_start) and @is_piece(piece)
    }
}

spec fn Rounds.is_piece(self, piece: Piece) -> Bool {
  piece.start < piece.limit and piece.limit == min(piece.start + @plan.piece_bits, @limit)
}

spec fn Attempt.has_true_seam(self, reader: Reader, piece: Piece) -> Bool {
  if @seam is some(found) {
    @after == found.from and found.is_true(reader.code, reader.stream, @guess.start, piece.limit)
  }
}

spec fn Attempt.is_for(self, reader: Reader, piece: Piece, bytes: [u8]?, room: Int) -> Bool {
  opaque
  bytes is some(scratch)
    and @guess.is_read(reader, piece, scratch, 0, room)
    and @has_true_seam(reader, piece)
}

spec fn pieces_for(pieces: [Piece], thread: Int) -> [Piece] {
  first = (thread * lane_count).clamp(0, pieces.size)
  pieces[first..min(first + lane_count, pieces.size)]
}

spec fn are_attempts(
  attempts: [Attempt],
  reader: Reader,
  pieces: [Piece],
  scratch: [u8],
  room: Int,
) -> Bool {
  opaque

  claim if result { attempts.size == pieces.size }

  attempts.size == pieces.size and every k, attempt in attempts {
    attempt.guess.is_read(reader, pieces[k], scratch, k * room, room)
      and attempt.has_true_seam(reader, pieces[k])
  }
}

proof fn flattens(by_thread: [List<Attempt>], size: Int, threads: Int) {
  spec all = by_thread[..threads].flat_map(list => list)

  require 0 <= threads <= by_thread.size, size >= 0
  require every t, list in by_thread { list.size == (size - t * lane_count).clamp(0, lane_count) }

  claim all.size == min(size, threads * lane_count)
  claim every i, attempt in all {
    identical(attempt, by_thread[i / lane_count][i % lane_count])
  }

  decreases threads

  if threads > 0 { flattens(by_thread, size, threads - 1) }
}

proof fn attempts_line_up(
  by_thread: [List<Attempt>],
  reader: Reader,
  pieces: [Piece],
  scratch: [List<u8>],
  room: Size,
) {
  spec all = by_thread.flat_map(list => list)

  require scratch.size == by_thread.size, pieces.size <= by_thread.size * lane_count
  require every t, list in by_thread {
    are_attempts(list, reader, pieces_for(pieces, t), scratch[t], room)
  }

  claim all.size == pieces.size and every i, attempt in all {
    attempt.is_for(reader, pieces[i], room_of(scratch, i, room), room)
  }

  flattens(by_thread, pieces.size, by_thread.size)
  prove every i, attempt in all {
    attempt.is_for(reader, pieces[i], room_of(scratch, i, room), room)
  } by {
    t = i / lane_count
    unfold are_attempts(by_thread[t], reader, pieces_for(pieces, t), scratch[t], room)
  }
}

spec fn Rounds.can_confirm(self, piece: Piece) -> Bool {
  @is_set_up()
    and @is_piece(piece)
    and piece.start <= @boundary <= @reader.stream.bit_count
    and @has_counted_to(piece.start)
}

// Whether `part` is what a plain reading finds from the boundary before to this one, which is past
// the piece. No other piece's room has changed.
spec fn Rounds.has_confirmed(
  self,
  before: Rounds,
  part: Confirmed,
  index: Int,
  piece: Piece,
) -> Bool {
  identical(self, Rounds { ..before, scratch: @scratch, boundary: @boundary, report: @report })
    and @scratch.size == before.scratch.size
    and (every other: Size {
      other == index or room_of(@scratch, other, @room) == room_of(before.scratch, other, @room)
    })
    and @report.symbol_count == before.report.symbol_count
    and @has_counted_to(piece.limit)
    and piece.limit <= @boundary <= @reader.stream.bit_count
    and part.is_in(room_of(@scratch, index, @room))
    and reads(@reader.code, @reader.stream, before.boundary, part.symbols, @boundary)
}

// After its seam, a guess is the reading that the seam starts from.
proof fn seam_confirms_rest(
  code: Code,
  stream: Stream,
  found: Seam,
  guess: Guess,
  guessed: [u8],
  limit: Int,
) {
  require found.is_true(code, stream, guess.start, limit), guess.start <= limit <= guess.end
  require reads(code, stream, guess.start, guessed, guess.end)
  claim found.skipped <= guessed.size
    and found.from <= found.at <= min(guess.end, limit + max_length)
  claim reads(code, stream, found.from, found.bridge + guessed[found.skipped..], guess.end)

  if found.skipped > guessed.size {
    moves_on(code, stream, guess.start, guessed.size, found.skipped - 1)
  }

  moves_on(code, stream, guess.start, found.skipped, guessed.size)
  moves_on(code, stream, found.from, 0, found.bridge.size)
  kept = guessed.size - found.skipped
  goes_on(code, stream, guess.start, found.skipped, found.at, kept)
  goes_on(code, stream, found.from, found.bridge.size, found.at, kept)
  prove every i, symbol in found.bridge + guessed[found.skipped..] {
    symbol_after(code, stream, found.from, i) == symbol
  } by {
    if i >= found.bridge.size {
      goes_on(code, stream, guess.start, found.skipped, found.at, i - found.bridge.size)
      goes_on(code, stream, found.from, found.bridge.size, found.at, i - found.bridge.size)
    }
  }
}

proof fn gets_stuck(
  code: Code,
  stream: Stream,
  from: Int,
  count: Size,
  boundary: Int,
  symbols: [u8],
  at: Int,
) {
  require position_after(code, stream, from, count) == boundary,
    reads(code, stream, boundary, symbols, at)
  require code.word_at(stream, at) is none
  claim read_from(code, stream, from).end == at

  goes_on(code, stream, from, count, boundary, symbols.size)
  reads_rest(code, stream, from, count + symbols.size, at)
}

proof fn confirms(
  code: Code,
  stream: Stream,
  from: Int,
  passed: Int,
  confirmed: [Confirmed],
  count: Int,
  boundary: Int,
  part: Confirmed,
  end: Int,
) {
  spec size = part.symbols.size

  require is_true_so_far(code, stream, from, passed, confirmed, count, boundary),
    reads(code, stream, boundary, part.symbols, end)

  claim is_true_so_far(code, stream, from, passed, confirmed + [part], count + size, end)

  goes_on(code, stream, from, count, boundary, size)
  moves_on(code, stream, from, count, count + size)
  reads_rest(code, stream, from, count + size, end)
  prove every i, symbol in part.symbols {
    read_from(code, stream, from).symbols[count + i] == symbol
  } by {
    goes_on(code, stream, from, count, boundary, i)
    if position_after(code, stream, from, count + i) is some(at) {
      reads_rest(code, stream, from, count + i, at)
    }
  }
}
