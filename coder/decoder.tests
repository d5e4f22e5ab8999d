import random
import ./code { Word }
import ./lanes { lane_count }
import ./plain
import ./plan { max_seam_bits }
import ./styles { any_style }
import ./uniform { Uniform }

const untouched: u8 = 0xEE

// Decodes in each way, and expects just what the plain reader gets.
fn expect_plain_result(words: [Word], bits: Str, plans: [Plan]) {
  code = Code.of(words) catch _ { panic("the words can be told apart") }
  bytes = plain.to_bytes(bits, padding: '1')
  stream = Stream { bytes, bit_count: bits.size }
  truth = plain.read_from(words, bits)
  size = truth.symbols.size
  for plan in plans {
    var output = List.filled(size + 50, untouched), short = List.filled(size / 2, untouched)
    if truth.stuck_at is some(stuck_at) {
      expect decode(code, stream, plan) fails NoWord { at: stuck_at }
      expect decode_into(code, stream, edit output, plan) fails NoWord { at: stuck_at }
      expect decode_into(code, stream, edit short, plan) fails NoWord { at: stuck_at }
    } else {
      expect decode(code, stream, plan) == truth.symbols
      expect decode_into(code, stream, edit output, plan).symbol_count == size
      expect output[..size] == truth.symbols
      if size > 0 {
        expect decode_into(code, stream, edit short, plan) fails NoRoom { needed: size }
      }
    }

    // Whatever happened, nothing but true symbols was written.
    for written in [output, short] {
      expect written[written.common_prefix(truth.symbols).size..].all(byte => byte == untouched)
    }
  }
}

// Pieces range from less than a word to many bursts, and seams may be given up early.
fn any_plans(words: [Word], edit rng: random.Rng) -> List<Plan> {
  [8, 100, 1000].map(most => Plan {
    threads: rng.between(1, 5),
    piece_bits: rng.between(1, most),
    seam_bits: [0, 10, max_seam_bits, max_seam_bits][rng.below(4)],
    style: any_style(words, edit rng),
  })
}

test "any division of the work decodes what one plain reader does" (seed: u64) {
  var rng = random.new(seed)
  words = plain.any_words(edit rng)
  bits = plain.encode(words, plain.any_data(words, rng.below(500), edit rng))
  expect_plain_result(words, bits, any_plans(words, edit rng))
}

test "a damaged stream fails where one plain reader does, and no guess is kept" (seed: u64) {
  var rng = random.new(seed)
  words = plain.any_words(edit rng)
  bits = plain.encode(words, plain.any_data(words, rng.below(300), edit rng))
  cut = rng.between(0, bits.size)
  rest = if rng.chance(0.5) { bits[cut..] } else { "" }
  expect_plain_result(
    words,
    bits[..cut] + plain.any_bits(rng.below(60), edit rng) + rest,
    any_plans(words, edit rng),
  )
}

test "a uniform code decodes, or fails, as it does for one plain reader" (seed: u64) {
  var rng = random.new(seed)
  words = plain.uniform_words(rng.between(1, 8), edit rng)
  size = rng.below(600) * words[0].length + if rng.chance(0.3) { rng.below(8) } else { 0 }
  plan = Plan { threads: rng.between(1, 5), piece_bits: 1, uniform: Uniform.of(Code.of(words)) }
  expect plan.uniform is not none
  expect_plain_result(words, plain.any_bits(size, edit rng), [plan])
}

test "every short stream, in pieces of every small size" {
  words = plain.lettered(each(["0", "10", "110", "111"][..], ["00", "11", "010"][..], []))
  plans = List.filled_by(4, i => Plan { threads: 1, piece_bits: i + 1 })
  for marked in 1..1 << 8 {
    expect_plain_result(words, marked.to_radix(2, 1)[1..], plans)
  }
}

fn report_on(words: [Word], bits: Str, plan: Plan) -> Report {
  bytes = plain.to_bytes(bits)
  var output = List.filled(bits.size, u8(0))
  decode_into(Code.of(words), Stream { bytes, bit_count: bits.size }, edit output, plan)
}

test "guesses that fall into step are kept" {
  // The pieces start 0, 1 and 2 bits into a word in turn, and are in step at the end of that word.
  words = plain.lettered(["0", "10", "110", "111"])
  report = report_on(words, "110".repeat(400), Plan { threads: 2, piece_bits: 100 })
  expect report == Report { symbol_count: 400, joined: 12, recovery_bits: 12, read_again: 0 }
}

test "a code that never falls into step still decodes" {
  // Only the guesses that happen to start on a boundary are any use, which is one in three.
  words = plain.lettered(["000", "001", "010", "011", "100", "101", "110", "111"])
  var rng = random.new(1)
  bits = plain.any_bits(1200, edit rng)
  plan = Plan { threads: each(1, 2, 7), piece_bits: 100 }
  expect_plain_result(words, bits, [plan])

  // The last guess gets stuck at the stream's end, starts again there, and is joined with nothing
  // kept.
  expect report_on(words, bits, plan)
    == Report { symbol_count: 400, joined: 4 + 1, recovery_bits: 100, read_again: 7 }
}

test "a code that stays out of step in a long run still decodes" {
  words = plain.lettered(["0", "10", "110", "111"])
  bits = "0" + "111".repeat(300) + "100".repeat(99)
  plan = Plan { threads: each(1, 2, 7), piece_bits: 99 }
  expect_plain_result(words, bits, [plan])
  expect report_on(words, bits, plan).read_again == 8
}

test "decoding from any bit adds what one plain reader finds there, up to any damage" (seed: u64) {
  var rng = random.new(seed)
  words = if rng.chance(0.8) {
    plain.any_words(edit rng)
  } else {
    plain.uniform_words(rng.between(1, 8), edit rng)
  }

  code = Code.of(words)
  from = rng.below(20)
  written = plain.encode(words, plain.any_data(words, rng.below(1 << rng.below(14)), edit rng))
  bits = plain.any_bits(from, edit rng) + written + plain.any_bits(rng.below(200), edit rng)
  bytes = plain.to_bytes(bits, padding: '1')
  stream = Stream { bytes, bit_count: bits.size }
  truth = plain.read_from(words, bits, from)
  var output: List<u8> = [untouched]
  expect decode_from(code, stream, from, edit output, 3) == truth.boundaries.last()
  expect output == [untouched] + truth.symbols

  for plan in any_plans(words, edit rng) {
    var most: List<u8> = [untouched]
    end = decode_most(code, stream, from, edit most, Plan { ..plan, uniform: Uniform.of(code) })
    expect most.size <= output.size and most == output[..most.size]
    expect end == truth.boundaries[most.size - 1]

    // Little is left to read a word at a time.
    round_bits = plan.threads * lane_count * plan.piece_bits
    expect end >= (truth.stuck_at else bits.size) - round_bits - max_length
  }
}
