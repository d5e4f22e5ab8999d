import random
import ./coder/plain

test "decoding undoes encoding" (data: List<u8>, threads: Threads) {
  code = build(data, tries: 3).code
  expect decode(code, encode(code, data).stream(), threads) == data
}

test "a stream that's long enough to share out is the same on any number of threads" {
  var rng = random.new(1)
  data = List.filled_by(200_000, _ => u8(rng.below(1 << rng.below(9))))
  choice = build(data, tries: 9)
  expect measure_recovery(choice.code, data) == choice.recovery
  encoded = encode(choice.code, data)
  for threads in [1, 2, 3, 16] {
    var output = List.filled(data.size, u8(0))
    report = decode_into(choice.code, encoded.stream(), edit output, threads)
    expect output == data
    expect report.joined == 32 * min(threads, 4) and report.read_again == 0
  }

  expect decode(choice.code, encoded.stream(), Int.max_value()) == data
}

test "a code with every word of one length has one joined piece for each thread that it uses" {
  code = Code.of(plain.lettered(["00", "01", "10", "11"]))
  (repeats, most_threads) = each((262_144, 8), (4_194_304, 64))
  data = "abcd".repeat(repeats)
  encoded = encode(code, data)
  for (threads, joined) in [(1, 1), (4, 4), (1000, most_threads)] {
    var output = List.filled(data.size, u8(0))
    expect decode_into(code, encoded.stream(), edit output, threads)
      == Report { symbol_count: data.size, joined, recovery_bits: 0, read_again: 0 }
    expect output == data.bytes
  }
}

test "the same data always gets the same code and the same packed bytes" {
  data = "she sells sea shells on the sea shore"
  choice = build(data)
  expect choice.tried.size == 256 and choice.tried.all(tried => tried.probes == 112)
  expect choice.tried[0].total_bits == 1060 and choice.recovery.total_bits == 289
  expect choice.code.words.map(word => "{Char(word.symbol)}={plain.spell(word)}").join(",")
    == "l=000,o=0010,n=00110,r=00111,e=010,a=0110,t=0111,s=10, =110,h=111"
  bytes = pack(choice.code, data)
  expect bytes.size == 74 and bytes.load_be64(4) == 0x4dbb_d4b8_8e19_ecb2
}

test "a stream from another coder is decoded by its own words" {
  // These are the start of HPACK's code and one of its examples, from RFC 7541, C.4.2.
  code = Code.of([
    Word { symbol: 'a', bits: 0x3, length: 5 },
    Word { symbol: 'c', bits: 0x4, length: 5 },
    Word { symbol: 'e', bits: 0x5, length: 5 },
    Word { symbol: 'o', bits: 0x7, length: 5 },
    Word { symbol: '-', bits: 0x16, length: 6 },
    Word { symbol: 'h', bits: 0x27, length: 6 },
    Word { symbol: 'n', bits: 0x2a, length: 6 },
  ])

  bytes: List<u8> = [0xa8, 0xeb, 0x10, 0x64, 0x9c, 0xbf]
  expect decode(code, Stream { bytes, bit_count: 43 }, 2) == "no-cache".bytes
  expect decode(code, Stream { bytes, bit_count: 48 }, 2) fails NoWord { at: 43 }
}

// Reads another coder's file as README.md says to, with the numbers just as the file gave them.
fn read_file(table: [(u8, u64, Int)], bytes: [u8], bit_count: Int) -> List<u8> {
  code = Code.of(table.map(((symbol, bits, length)) => Word.of(symbol, bits, length)))
  decode(code, Stream.of(bytes, bit_count), 2)
}

const abc: List<(u8, u64, Int)> = [('a', 0b0, 1), ('b', 0b10, 2), ('c', 0b11, 2)]

test "another coder's file that's cut short is refused" {
  expect read_file(abc, [0x5a, 0xd6], 16) == "abcabcabca".bytes
  stated = each(16, 9, -1, Int.max_value(), Int.min_value())
  expect read_file(abc, [0x5a], stated) fails BadBitCount(bad)
    and bad == BadBitCount { stated, available: 8 }
  expect read_file(abc, [0x5a], 8) == "abcab".bytes
  expect read_file(abc, [0x5a], 7) fails NoWord { at: 6 }
  expect read_file(abc, [], 0) == []
}

test "another coder's file with an impossible word is refused" {
  expect read_file([('a', 0, 57)], [], 0) fails BadWord.bad_length('a')
  expect read_file([('a', 8, 3)], [], 0) fails BadWord.bad_bits('a')
}

test "a count of bits can be passed as it was read, even from a u64" {
  expect Stream.of([0x5a], u64.max_value()) fails BadBitCount(bad) and bad.stated == u64.max_value()
  expect Stream.of([0x5a], u32(5)) == Stream { bytes: [0x5a], bit_count: 5 }
}

test "guesses are kept for a code with gaps whose words all have an even length" {
  // A guess that starts in the middle of 0011 gets stuck. One at an odd bit never does, and is
  // never in step.
  code = Code.of([
    Word { symbol: 0, bits: 0b01, length: 2 },
    Word { symbol: 1, bits: 0b0011, length: 4 },
    Word { symbol: 2, bits: 0b10, length: 2 },
    Word { symbol: 3, bits: 0b0001, length: 4 },
  ])

  var rng = random.new(1)
  data = List.filled_by(200_000, _ => u8(rng.below(2)))
  var output = List.filled(data.size, u8(9))
  report = decode_into(code, encode(code, data).stream(), edit output, each(1, 2))
  expect output == data and report.read_again == 0
}

test "choosing for recovery doesn't change the size of packed data" {
  data = "she sells sea shells on the sea shore, and the shells she sells are sea shells"
  chosen = build(data, tries: 33)
  canonical = build(data, tries: 1)
  expect chosen.recovery.total_bits < canonical.recovery.total_bits
  expect pack(chosen.code, data).size == pack(canonical.code, data).size
  expect unpack(pack(chosen.code, data), 4) == data.bytes
}

test "packed data is refused if any one byte is changed, or it's cut short or runs on" {
  data = each("she sells sea shells on the sea shore", "")
  bytes = pack(build(data).code, data)
  expect unpack(bytes, 4) == data.bytes
  for at in 0..bytes.size {
    for change in 1..=255 {
      var damaged = copy bytes
      damaged[at] ^= u8(change)
      expect unpack(damaged, 4) fails Damaged(_)
    }

    expect unpack(bytes[..at], 4) fails Damaged(_)
  }

  for byte in 0..=255 { expect unpack(bytes + [u8(byte)], 4) fails :wrong_size }
}

fn pack_abc(data: [u8]) -> List<u8> {
  pack(Code.of(abc.map(((symbol, bits, length)) => Word.of(symbol, bits, length))), data)
}

fn dots(count: Size) -> List<u8> { List.filled(count, u8('.')) }

test "unpacking into memory fills its front, and just the right size is enough" {
  bytes = pack_abc("abcbca")
  expect bytes.size == 41
  var roomy = dots(10), exact = dots(6)
  expect unpack_into(bytes, edit roomy, 4) == 6 and roomy == "abcbca....".bytes
  expect unpack_into(bytes, edit exact, 4) == 6 and exact == "abcbca".bytes
}

test "memory that's too short is left alone, and the failure says how much is needed" {
  size = each(5, 0)
  var memory = dots(size)
  expect unpack_into(pack_abc("abcbca"), edit memory, 4) fails NoRoom { needed: 6 }
  expect memory == dots(size)
}

test "one memory takes data in the old format, and then in the new" {
  var memory = dots(12)
  expect unpack_into(plain.old_sample, edit memory, 4) == 11 and memory == "abracadabra.".bytes
  expect unpack_into(pack_abc("abcbca"), edit memory, 4) == 6 and memory == "abcbcadabra.".bytes
}

test "empty data needs no memory" {
  size = each(0, 3)
  var memory = dots(size)
  expect unpack_into(pack_abc(""), edit memory, 4) == 0 and memory == dots(size)
}

test "damage is reported even if the memory is too short as well" {
  var memory = dots(each(10, 0))
  expect unpack_into("hello", edit memory, 4) fails Damaged.not_packed
  expect unpack_into(pack_abc("abcbca")[..40], edit memory, 4) fails Damaged.wrong_size
}

// Makes data in the old format whose stream has eight bits. Each word takes three bytes of `table`.
fn old_data(symbol_count: u64, table: [u8], stream: u8) -> List<u8> {
  counts = concat([symbol_count.be_bytes(), u64(8).be_bytes(), u16(table.size / 3).be_bytes()])
  concat(["ANY1", counts, table, [stream]])
}

// Unpacks whole, into 12 bytes and a byte at a time. Returns the memory, and what the parts gave.
fn fail_in_each_way(bytes: [u8], damage: Damaged) -> (List<u8>, List<u8>) {
  var memory = dots(12), unpacking = Unpacking.new(4), given = List<u8>()
  expect unpack(bytes, 4) fails Damaged(found) and found == damage
  expect unpack_into(bytes, edit memory, 4) fails Damaged(found) and found == damage
  for byte in bytes { given.extend(unpacking.add([byte])) }
  expect unpacking.finish() fails Damaged(found) and found == damage
  (memory, given)
}

test "bits with no code are `no_word`, unless the header says that they have a symbol" {
  (symbol_count, damage) = each((u64(0), Damaged.no_word(0)), (1, :wrong_count))
  expect fail_in_each_way(old_data(symbol_count, [], 0x00), damage) == (dots(12), [])
}

test "a bit with no word is the worse damage, unless the count of symbols is impossible" {
  (symbol_count, damage) = each((u64(8), Damaged.no_word(1)), (9, :wrong_count))
  bytes = old_data(symbol_count, ['a', 1, 0b0, 'b', 2, 0b10], 0x60)
  expect fail_in_each_way(bytes, damage).1 == "a".bytes
}

test "a picture with a blank margin isn't taken to be always in step" {
  // The canonical code gives 11 to the dash, so half of the guesses at a line stay out of step to
  // its end. That's 62 bits for the average guess, and 11 if the shorter line has that word.
  row = concat([" ".repeat(600), "-".repeat(300), "#".repeat(124)])
  choice = build(row.repeat(256), tries: 9)
  expect 50.0 < choice.tried[0].mean_bits() < 75.0
  expect 8.0 < choice.recovery.mean_bits() < 15.0
}

test "guesses are lost in long runs, even in data that's too large to measure whole" {
  // The code is 0, 10 and 11, and half of the guesses at a run of c stay out of step to its end.
  // That's over 4,096 bits away for an eighth of all guesses.
  data = concat(["a".repeat(8192), "b".repeat(8192), "a".repeat(8192), "c".repeat(8192)]).repeat(61)
  recovery = build(data, tries: 1).recovery
  expect 10 * recovery.probes < 100 * recovery.lost < 15 * recovery.probes
}

test "a code with gaps is measured as quick to recover if the decoder finds it so" {
  // Over half of the guesses get stuck, and the decoder's are in step a few bits after that.
  code = Code.of([
    Word { symbol: 0, bits: 0b00, length: 2 },
    Word { symbol: 1, bits: 0b01, length: 2 },
    Word { symbol: 2, bits: 0b110, length: 3 },
  ])

  var rng = random.new(1)
  data = List.filled_by(500_000, _ => u8(rng.below(3)))
  var output = List.filled(data.size, u8(9))
  report = decode_into(code, encode(code, data).stream(), edit output, 4)
  expect report.read_again == 0 and 2 * report.joined < report.recovery_bits < 7 * report.joined
  recovery = measure_recovery(code, data)
  expect recovery.lost == 0 and 2.0 < recovery.mean_bits() < 7.0
}

test "a code that can't encode some large data isn't measured on it" {
  code = build("ab").code
  var data = copy "ab".repeat(500_000).bytes
  data[123_457] = 'x'
  expect measure_recovery(code, data) fails MissingWord { symbol: 'x' }
  data[900_000..].fill('y')
  expect measure_recovery(code, data) fails MissingWord { symbol: 'x' }
}

test "failures say what went wrong" {
  expect "{BadWord.not_a_byte(256)}" == "symbol 256 isn't a byte"
  expect "{BadWord.bad_length(97)}" == "the length of symbol 97's word isn't from 1 to 56"
  expect "{BadWord.bad_bits(97)}" == "the bits of symbol 97's word don't fit in its length"
  expect "{BadBitCount { stated: 16, available: 8 }}"
    == "the stream is said to have 16 bits, and its bytes have 8"
  expect "{BadCode.repeated(7)}" == "symbol 7 has two words"
  expect "{BadCode.ambiguous(1, 2)}" == "one of the words for symbols 1 and 2 begins with the other"
  expect "{MissingWord { symbol: 9 }}" == "the code has no word for symbol 9"
  expect "{NoRoom { needed: 12 }}" == "the output needs room for 12 symbols"
  expect "{Damaged.no_word(43)}" == "no whole word starts at bit 43"
  expect "{Damaged.not_packed}" == "this isn't packed data"
  expect "{Damaged.wrong_checksum}" == "the data's checksum doesn't match"
}
