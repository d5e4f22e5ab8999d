// A prefix coder whose one unbroken stream of bits is decoded by many threads, with no index.

pub module

import ./coder/builder
import ./coder/code as codes
import ./coder/decoder
import ./coder/encoder
import ./coder/huffman
import ./coder/outcome
import ./coder/packed
import ./coder/parts/decoding
import ./coder/parts/encoding
import ./coder/parts/packing
import ./coder/parts/unpacking
import ./coder/plan as plans { Plan }
import ./coder/reading
import ./coder/recovery
import ./coder/stream as streams
import ./coder/writing

pub type Length = codes.Length

pub type Code = codes.Code
pub type Word = codes.Word
pub type BadWord = codes.BadWord
pub type BadCode = codes.BadCode
pub type Stream = streams.Stream
pub type BadBitCount = streams.BadBitCount
pub type Encoded = encoder.Encoded
pub type MissingWord = encoder.MissingWord
pub type Threads = plans.Threads
pub type Report = outcome.Report
pub type NoWord = outcome.NoWord
pub type NoRoom = outcome.NoRoom
pub type Recovery = recovery.Recovery
pub type Choice = builder.Choice
pub type Tries = builder.Tries
pub type Damaged = packed.Damaged

// These work in parts. Start one with `new`, give it each part with `add`, and then call `finish`.
pub type Decoding = decoding.Decoding
pub type Unpacking = unpacking.Unpacking
pub type Encoding = encoding.Encoding
pub type EncodingEnd = encoding.EncodingEnd
pub type Packing = packing.Packing
pub type PackingEnd = packing.PackingEnd

// Builds a Huffman code for the data. It measures up to `tries` codes that give each byte a word of
// the same length, and picks the one whose guesses fall into step soonest. The first is the
// canonical code, so that's what one try gives. The same data always gets the same code.
pub fn build(data: [u8], tries: Tries = 256) -> Choice {
  claim codes.is_equally_compact(result.code.words, huffman.code_for(huffman.count(data)).words)

  // It has a word for each byte of the data, and no other code would take fewer bits for it.
  claim writing.first_missing(result.code, data) is none
  claim every other: Code {
    if writing.first_missing(other, data) is none {
      writing.bits_for(result.code, data).size <= writing.bits_for(other, data).size
    }
  }

  // It tries as many codes as it's asked to, unless one is always in step, and none measured
  // better. The first is the canonical code.
  claim result.tried.size == tries or result.recovery.total_bits == 0
  claim if measure_recovery(result.code, data) returns measured { result.recovery == measured }
  claim if measure_recovery(huffman.code_for(huffman.count(data)), data) returns usual {
    result.tried.first() == usual
  }

  claim every other in result.tried { result.recovery.total_bits <= other.total_bits }

  counts = huffman.count(data)
  canonical = huffman.code_for(counts)
  choice = builder.choose(canonical, data, tries)
  proof writing.are_equally_long(choice.code, canonical, data)

  prove every other: Code {
    if writing.first_missing(other, data) is none {
      writing.bits_for(canonical, data).size <= writing.bits_for(other, data).size
    }
  } by {
    huffman.is_most_compact(canonical, other, counts, data)
  }

  choice
}

// Writes each byte's word, one after another, with nothing to mark where any of them starts.
pub fn encode(code: Code, data: [u8]) -> Encoded fails MissingWord {
  claim if writing.first_missing(code, data) is some(first) {
    fails MissingWord(missing) and missing.symbol == first
  } else {
    succeeds and result.has_just(writing.bits_for(code, data))
  }

  claim never panics

  encoder.encode(code, data)
}

// Decodes a whole stream on up to `threads` threads. The result, or the failure, is what one thread
// would get by reading from the first bit.
pub fn decode(code: Code, stream: Stream, threads: Threads) -> List<u8> fails NoWord {
  spec plain = reading.read_from(code, stream, 0)

  // It gives what one plain reading does, or fails at the bit where that one stops.
  claim if plain.end == stream.bit_count {
    succeeds and result == plain.symbols
  } else {
    fails NoWord(stuck) and stuck.at == plain.end
  }

  claim never panics except ["deep recursion"]
  claim terminates

  decoder.decode(code, stream, Plan.of(code, stream, threads))
}

// Like `decode`, but writes to the front of `output`, which is quicker. The report says how many
// symbols there were, and the rest of `output` is left alone. After a failure, `output` may hold
// some of the stream's first symbols, but never a guess.
pub fn decode_into(code: Code, stream: Stream, edit output: [u8], threads: Threads) -> Report
    fails NoWord | NoRoom {
  spec plain = reading.read_from(code, stream, 0)

  claim if plain.end != stream.bit_count {
    fails NoWord(stuck) and stuck.at == plain.end
  } else if plain.symbols.size > output.size {
    fails NoRoom(short) and short.needed == plain.symbols.size
  } else {
    succeeds and result.symbol_count == plain.symbols.size and plain.symbols.is_prefix_of(output)
  }

  // Even if it fails, each byte is either left alone or is the true symbol for its place.
  claim every i, byte in output { byte == (old output)[i] or byte == plain.symbols.get(i) }

  claim never panics except ["deep recursion"]
  claim terminates

  decoder.decode_into(code, stream, edit output, Plan.of(code, stream, threads))
}

// Estimates how quickly guesses at this data would fall into step, under any code that can encode
// it.
pub fn measure_recovery(code: Code, data: [u8]) -> Recovery fails MissingWord {
  claim if writing.first_missing(code, data) is some(first) {
    fails MissingWord(missing) and missing.symbol == first
  } else {
    succeeds
  }

  encoder.check_words(code, data)
  recovery.Sample.of(data).measure(code)
}

// Encodes the data, and puts a checksum and its code in front, so that `unpack` needs nothing else.
pub fn pack(code: Code, data: [u8]) -> List<u8> fails MissingWord {
  claim if writing.first_missing(code, data) is some(first) {
    fails MissingWord(missing) and missing.symbol == first
  } else {
    succeeds and packed.is_packing(result, code, data)
  }

  claim never panics

  packed.pack(code, data)
}

// Decodes what `pack` returned, on up to `threads` threads. The result has at most eight bytes for
// each one in `bytes`. The checksum is always checked, but data in the old format has none.
pub fn unpack(bytes: [u8], threads: Threads) -> List<u8> fails Damaged {
  claim if packed.unpack_plainly(bytes) returns data { succeeds and result == data }
  claim if packed.unpack_plainly(bytes) fails damage { fails Damaged(found) and found == damage }
  claim if succeeds { result.size <= 8 * bytes.size }
  claim never panics except ["deep recursion"]
  claim terminates

  packed.unpack(bytes, threads)
}

// Like `unpack`, but writes to the front of `output`, and returns how many bytes that is. The rest
// of `output` is left alone. Damage is reported even if `output` is too short as well.
//
// If `output` is too short or the checksum doesn't match, nothing is written. After another
// failure, as with damage to the old format, `output` may hold some of the stream's first symbols.
pub fn unpack_into(bytes: [u8], edit output: [u8], threads: Threads) -> Size
    fails Damaged | NoRoom {
  claim if packed.unpack_plainly(bytes) fails damage { fails Damaged(found) and found == damage }
  claim if packed.unpack_plainly(bytes) returns data {
    if data.size > output.size {
      fails NoRoom(short) and short.needed == data.size and output == old output
    } else {
      succeeds and result == data.size and output == data + (old output)[data.size..]
    }
  }

  // Even if it fails, each byte is either left alone or is the true symbol for its place.
  claim every i, byte in output {
    byte == (old output)[i] or byte == packed.trusted_symbols(bytes).get(i)
  }

  claim never panics except ["deep recursion"]
  claim terminates

  packed.unpack_into(bytes, edit output, threads)
}
