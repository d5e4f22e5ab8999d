// Decodes one stream on many threads.
//
// There are three ways in, which differ only in where the symbols go: `decode`, `decode_into` and
// `decode_from`. Each takes batches of true symbols from `each_batch`. Those come from rounds of
// guesses (rounds.stet), unless the code is uniform and needs none (uniform.stet). How the work is
// divided is in plan.stet.

part proofs/decoder

import ./batch { Batch, Task }
import ./code { Code, max_length }
import ./outcome { NoRoom, NoWord, Report }
import ./plan { Plan, Threads }
import ./reading { leads_to, read_from, stops_within }
import ./rounds { Rounds }
import ./stream { Stream }
import ./uniform { UniformRun }

// Less than this is read sooner a word at a time than a table can be built for it.
const min_planned_bits = 1 << 14

pub fn decode(code: Code, stream: Stream, plan: Plan) -> List<u8> fails NoWord {
  spec plain = read_from(code, stream, 0)

  proved require plan.suits(code)
  claim if plain.end == stream.bit_count {
    succeeds and result == plain.symbols
  } else {
    fails NoWord(stuck) and stuck.at == plain.end
  }

  var output = List<u8>()
  _ = each_batch(code, stream, 0, stream.bit_count, plan, (first, batch, edit decoder) => {
    invariant output.size == first and output.is_prefix_of(plain.symbols)

    if first == 0 { make_room(edit output, batch.end) }
    output.grow_to(batch.end, 0)
    decoder.write(edit output[first..batch.end])
  })

  output
}

pub fn decode_into(code: Code, stream: Stream, edit output: [u8], plan: Plan) -> Report
    fails NoWord | NoRoom {
  spec plain = read_from(code, stream, 0)

  proved require plan.suits(code)
  claim if plain.end != stream.bit_count {
    fails NoWord(stuck) and stuck.at == plain.end
  } else if plain.symbols.size > output.size {
    fails NoRoom(short) and short.needed == plain.symbols.size
  } else {
    succeeds and result.symbol_count == plain.symbols.size and plain.symbols.is_prefix_of(output)
  }

  claim every i, byte in output { byte == (old output)[i] or byte == plain.symbols.get(i) }

  // It reads on when the output is full, or which failure came first would depend on the plan.
  report = each_batch(code, stream, 0, stream.bit_count, plan, (first, batch, edit decoder) => {
    invariant every i, byte in output {
      byte == plain.symbols.get(i) or (byte == (old output)[i] and not (i < first <= output.size))
    }

    decoder.write(edit output[min(first, output.size)..min(batch.end, output.size)])
  })

  if report.symbol_count > output.size { fail NoRoom { needed: report.symbol_count } }
  report
}

// Reads from bit `from` for as long as there are whole words, and adds their symbols to `output`.
// Returns the bit where it stopped.
pub fn decode_from(
  code: Code,
  stream: Stream,
  from: Size,
  edit output: List<u8>,
  threads: Threads,
) -> Size {
  spec plain = read_from(code, stream, from)

  proved require from <= stream.bit_count
  claim output == old output + plain.symbols and result == plain.end
  claim from + plain.symbols.size <= result <= stream.bit_count
  claim never panics except ["deep recursion"]
  claim terminates

  proof stops_within(code, stream, from)
  var at = from
  if stream.bit_count - from >= min_planned_bits {
    at = decode_most(code, stream, from, edit output, Plan.of(code, stream, threads))
  }

  while code.match_at(stream, at) is some(word) {
    invariant leads_to(code, stream, old output, from, output, at)
    decreases stream.bit_count - at

    output.push(word.symbol)
    at += word.length
  }

  at
}

// The same, but it may stop sooner: a few words from the end, or at the start of a damaged round.
fn decode_most(code: Code, stream: Stream, from: Size, edit output: List<u8>, plan: Plan) -> Size {
  proved require plan.suits(code), from <= stream.bit_count
  claim leads_to(code, stream, old output, from, output, result)
  claim never panics except ["deep recursion"]
  claim terminates

  spec plain = read_from(code, stream, from)

  // The stream may end inside a word. A guess would get stuck there, and be thrown away.
  limit = max(from, stream.bit_count - max_length)
  start = output.size
  var at = from, end = start
  _ = each_batch(code, stream, from, limit, plan, (first, batch, edit decoder) => {
    invariant end == start + first
      and end <= output.size
      and first <= plain.symbols.size
      and output[..end] == old output + plain.symbols[..first]

    if first == 0 and batch.end > 0 { make_room(edit output, batch.likely_count) }
    (at, end) = (batch.boundary, start + batch.end)
    output.grow_to(end, 0)
    decoder.write(edit output[start + first..end])
  }) catch _ {}  // The caller finds the damage, as it reads on a word at a time.

  output.truncate(end)
  at
}

// Adds zeros to a list that's nearly empty. Growing it instead would make decoding on four threads
// take half as long again, since a new list is cleared much sooner.
fn make_room(edit output: List<u8>, more: Size) {
  claim output.size == old output.size + more and (old output).is_prefix_of(output)

  var larger = List.filled(output.size + more, u8(0))
  larger[..output.size].copy_from(output)
  output = larger
}

// Reads the words that start from bit `from` up to `limit`. `receive` gets the number of each
// batch's first symbol, and has to give the decoder's `write` the memory for that batch.
inline fn each_batch(
  code: Code,
  stream: Stream,
  from: Size,
  limit: Size,
  plan: Plan,
  receive: fn(Int, Batch, edit Decoder) fails NoWord,
) -> Report fails NoWord {
  proved require plan.suits(code), from <= limit <= stream.bit_count

  var decoder = Decoder.new(code, stream, from, limit, plan), first = 0
  while decoder.next_batch() is some(batch) {
    invariant decoder.is_ready() and decoder.passed() == first
    invariant identical(decoder.task(), Task { code, stream, from, limit })
    decreases decoder.work_left()

    receive(first, batch, edit decoder)
    first = batch.end
  }

  decoder.report()
}

// A uniform code's symbols are all one batch, and any other's come a round at a time.
type Decoder = at_once(UniformRun) | in_rounds(Rounds)

fn Decoder.new(code: Code, stream: Stream, from: Size, limit: Size, plan: Plan) -> Decoder
    fails NoWord {
  spec task = Task { code, stream, from, limit }

  proved require plan.suits(code), from <= limit <= stream.bit_count
  claim if succeeds {
    result.is_ready() and identical(result.task(), task) and result.passed() == 0
  }

  claim if fails NoWord(stuck) { task.is_damaged_at(stuck.at) }

  if plan.uniform is some(uniform) {
    :at_once(UniformRun.new(uniform, stream, from, limit, plan.threads, proof_only(code)))
  } else {
    :in_rounds(Rounds.new(code, stream, plan, from, limit))
  }
}

fn Decoder.next_batch(self) -> Batch? {
  proved require @is_ready()
  claim @task().is_next(@passed(), result) and (result is none) == @is_done()
  claim @report().symbol_count == (result?.end else @passed())

  match self {
    :at_once(run) => run.next_batch()
    :in_rounds(rounds) => rounds.next_batch()
  }
}

// Fills `place` with the batch's first symbols. If it's too short for all, it may be left alone.
fn Decoder.write(edit self, edit place: [u8]) fails NoWord {
  spec task = (old self).task()
  spec first = (old self).passed()
  spec end = (old self).report().symbol_count

  proved require @is_ready(), not @is_done(), @passed() + place.size <= @report().symbol_count

  claim (every i, symbol in place { symbol == task.plain().symbols.get(first + i) })
    or (place == old place and first + place.size < end)
  claim if succeeds {
    @is_ready()
      and identical(@task(), task)
      and @passed() == end
      and 0 <= @work_left() < (old self).work_left()
  }

  claim if fails NoWord(stuck) { task.is_damaged_at(stuck.at) }

  match edit self {
    :at_once(run) => run.write(edit place)
    :in_rounds(rounds) => rounds.next_round(edit place)
  }
}

fn Decoder.report(self) -> Report {
  match self {
    :at_once(run) => run.report
    :in_rounds(rounds) => rounds.report
  }
}
