// The package's rules that are about more than one call.

import ./anywhere {
  BadBitCount, Code, Damaged, Decoding, Encoding, MissingWord, NoRoom, NoWord, Packing, Stream,
  Threads, Tries, Unpacking, Word, build, decode, encode, pack, unpack, unpack_into,
}
import ./coder/huffman
import ./coder/packed
import ./coder/parts/decoding { stream_so_far }
import ./coder/reading { read_from }
import ./coder/writing

// I get back exactly the bytes that I encoded, with any code and any number of threads.
pub proof fn decoding_undoes_encoding(code: Code, data: [u8], threads: Threads) {
  claim if encode(code, data) returns encoded { decode(code, encoded.stream(), threads) == data }

  if encode(code, data) returns encoded { writing.reads_back(encoded.stream(), code, data) }
}

pub proof fn unpacking_undoes_packing(code: Code, data: [u8], threads: Threads) {
  claim if pack(code, data) returns bytes { unpack(bytes, threads) == data }

  if pack(code, data) returns bytes { packed.packing_unpacks(bytes, code, data) }
}

// What I packed before there was a checksum comes back too.
pub proof fn old_packed_data_unpacks(bytes: [u8], code: Code, data: [u8], threads: Threads) {
  require packed.is_old_packing(bytes, code, data)
  claim unpack(bytes, threads) == data

  packed.packing_unpacks(bytes, code, data)
}

// If any one byte of my packed data has changed, I get a failure and no data.
pub proof fn a_changed_byte_is_refused(
  code: Code,
  data: [u8],
  at: Size,
  byte: u8,
  threads: Threads,
) {
  claim if pack(code, data) returns bytes and at < bytes.size and byte != bytes[at] {
    unpack(bytes.with_item_at(at, byte), threads) fails Damaged(_)
  }

  if pack(code, data) returns bytes and at < bytes.size and byte != bytes[at] {
    packed.change_is_noticed(bytes, code, data, at, byte)
  }
}

// If I unpack it into my own memory, of any size, that's left as it was.
pub fn a_changed_byte_spares_my_memory(
  code: Code,
  data: [u8],
  at: Size,
  byte: u8,
  edit memory: [u8],
  threads: Threads,
) fails Damaged | NoRoom | MissingWord {
  claim if pack(code, data) returns bytes and at < bytes.size and byte != bytes[at] {
    fails Damaged(_) and memory == old memory
  }

  var bytes = pack(code, data)
  if at >= bytes.size or byte == bytes[at] { return }
  proof packed.change_is_noticed(bytes, code, data, at, byte)
  bytes[at] = byte
  _ = unpack_into(bytes, edit memory, threads)
}

// No numbers from another coder's file crash my program, on the whole way from them to the data.
pub fn no_file_crashes(
  table: [(i128, i128, i128)],
  bytes: [u8],
  bit_count: i128,
  threads: Threads,
) -> List<u8> {
  claim never panics except ["deep recursion"]

  code = Code.of(table.map(((symbol, bits, length)) => Word.of(symbol, bits, length)))
  decode(code, Stream.of(bytes, bit_count), threads)
}

// However long the search for a code goes on, any data takes as many bits as it would have with the
// canonical code.
pub proof fn choosing_never_lengthens(sample: [u8], tries: Tries, data: [u8]) {
  claim if build(sample, tries) returns choice
      and huffman.code_for(huffman.count(sample)) returns canonical
      and encode(canonical, data) returns usual
      and encode(choice.code, data) returns chosen {
    chosen.bit_count == usual.bit_count
  }

  if build(sample, tries) returns choice
      and huffman.code_for(huffman.count(sample)) returns canonical {
    writing.are_equally_long(choice.code, canonical, data)
  }
}

// Each function below gives some bytes in parts of these sizes, and then the rest of them. So it
// stands for every way of cutting them. A size that's too large takes what's left.
fn part_at(bytes: [u8], at: Size, size: Size?) -> [u8] {
  require at <= bytes.size

  bytes[at..].first_items(size else bytes.size)
}

// Decoding in parts gives all that one plain reading finds, even if it then fails, and its verdict
// is that of `Stream.of` and `decode`.
pub fn decode_in_parts(
  code: Code,
  bytes: [u8],
  bit_count: i128,
  sizes: [Size],
  threads: Threads,
  edit given: List<u8>,
) -> Size fails BadBitCount | NoWord {
  spec plain = read_from(code, stream_so_far(bytes, bit_count), 0)

  claim given == plain.symbols
  claim if Stream.of(bytes, bit_count) fails bad { fails BadBitCount(same) and same == bad }
  claim if Stream.of(bytes, bit_count) returns stream {
    (if decode(code, stream, 1) returns data { succeeds and given == data and result == data.size })
      and if decode(code, stream, 1) fails stuck { fails NoWord(same) and same == stuck }
  }

  claim never panics except ["deep recursion"]

  var decoding = Decoding.new(code, bit_count, threads), at: Size = 0
  given.clear()
  for i in 0..sizes.size + 1 {
    invariant at <= bytes.size and (i <= sizes.size or at == bytes.size)
    invariant decoding.has_had(code, bit_count, bytes[..at])
    invariant given == read_from(code, stream_so_far(bytes[..at], bit_count), 0).symbols

    part = part_at(bytes, at, sizes.get(i))
    given.extend(decoding.add(part))
    at += part.size
  }

  decoding.finish()
}

// Unpacking in parts has the verdict of `unpack`, and on success gives just its bytes. So it never
// succeeds if one byte has changed.
pub fn unpack_in_parts(bytes: [u8], sizes: [Size], threads: Threads) -> (List<u8>, Size)
    fails Damaged {
  claim if unpack(bytes, 1) returns data { succeeds and result.0 == data and result.1 == data.size }
  claim if unpack(bytes, 1) fails damage { fails Damaged(same) and same == damage }
  claim never panics except ["deep recursion"]

  var unpacking = Unpacking.new(threads), given = List<u8>(), at: Size = 0
  for i in 0..sizes.size + 1 {
    invariant at <= bytes.size and (i <= sizes.size or at == bytes.size)
    invariant unpacking.has_had(bytes[..at], given)

    part = part_at(bytes, at, sizes.get(i))
    given.extend(unpacking.add(part))
    at += part.size
  }

  (given, unpacking.finish())
}

// Encoding in parts gives just the stream that `encode` does, or else its failure.
pub fn encode_in_parts(code: Code, data: [u8], sizes: [Size]) -> (List<u8>, Size)
    fails MissingWord {
  claim if encode(code, data) returns encoded {
    succeeds and result.0 == encoded.bytes and result.1 == encoded.bit_count
  }

  claim if encode(code, data) fails missing { fails MissingWord(same) and same == missing }
  claim never panics

  var encoding = Encoding.new(code), given = List<u8>(), at: Size = 0
  for i in 0..sizes.size + 1 {
    invariant at <= data.size and (i <= sizes.size or at == data.size)
    invariant encoding.has_had(code, data[..at], given)

    part = part_at(data, at, sizes.get(i))
    proof {
      writing.writes_both(code, data[..at], part)
      writing.writes_both(code, data[..at] + part, data[at + part.size..])
    }

    given.extend(encoding.add(part))
    at += part.size
  }

  end = encoding.finish()
  given.extend(end.rest)
  proof {
    if encode(code, data) returns encoded {
      writing.packs_one_way(given, encoded.bytes, writing.bits_for(code, data))
    }
  }

  (given, end.bit_count)
}

// Packing in parts gives just the bytes that `pack` does, or else its failure. The header fills the
// room that was asked for at the start.
pub fn pack_in_parts(code: Code, data: [u8], sizes: [Size]) -> List<u8> fails MissingWord {
  claim if pack(code, data) returns bytes { succeeds and result == bytes }
  claim if pack(code, data) fails missing { fails MissingWord(same) and same == missing }
  claim never panics

  var packing = Packing.new(code), at: Size = 0
  room = packing.header_size
  var file = List.filled(room, u8(0))
  for i in 0..sizes.size + 1 {
    invariant at <= data.size and (i <= sizes.size or at == data.size)
    invariant packing.header_size == room
      and room <= file.size
      and packing.has_had(code, data[..at], file[room..])

    part = part_at(data, at, sizes.get(i))
    proof {
      writing.writes_both(code, data[..at], part)
      writing.writes_both(code, data[..at] + part, data[at + part.size..])
    }

    file.extend(packing.add(part))
    at += part.size
  }

  end = packing.finish()
  spec stream = file[room..]
  file.extend(end.rest)
  file[..room].copy_from(end.header)
  prove file == end.header + stream + end.rest
  proof {
    if pack(code, data) returns bytes { packed.has_one_packing(file, bytes, code, data) }
  }

  file
}
