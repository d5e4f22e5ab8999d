// Packs data that arrives in parts.
//
// The checksum covers the header's counts, which come first and are known last. So it's drafted
// with zeros for those, and mended at the end.

import ../checksum { DraftChecksum }
import ../code { Code }
import ../encoder { MissingWord }
import ../packed { body_start, describe, header_size, is_packing, magic, makes_packing }
import ../stream { add_bits }
import ../writing { each_symbol_takes_a_bit }
import ./encoding { Encoding }

pub type Packing {
  // How much room to leave in front of the stream.
  pub readonly header_size: Size,
  encoding: Encoding,
  symbol_count: Size = 0,
  checksum: DraftChecksum,
}
  claim @header_size == header_size(@encoding.code) and @symbol_count == @encoding.input.size
  claim @checksum.bytes().size == @header_size - body_start + @encoding.given.size
    and @checksum.bytes()[@header_size - body_start..] == @encoding.given

// Whether it was started with this code, has had this input and given these bytes, and hasn't
// failed.
pub spec fn Packing.has_had(self, code: Code, input: [u8], given: [u8]) -> Bool {
  @encoding.has_had(code, input, given)
}

// `rest` ends the stream. It's the padded last byte, or is empty if there's none.
pub data PackingEnd { rest: List<u8>, header: List<u8> }

pub fn Packing.new(take code: Code) -> Packing {
  claim result.has_had(code, [], [])
  claim never panics

  var checksum = DraftChecksum.new()
  checksum.add(describe(code, 0, 0))
  Packing { header_size: header_size(code), encoding: Encoding.new(code), checksum }
}

// Returns the bytes of the stream that this part completes.
pub fn Packing.add(edit self, part: [u8]) -> List<u8> fails MissingWord {
  spec before = (old self).encoding

  claim if before.refusal(part) is some(first) {
    fails MissingWord(missing) and missing.symbol == first and @encoding.failure == missing
  } else {
    succeeds and @has_had(before.code, before.input + part, before.given + result)
  }

  claim @header_size == old @header_size
  claim never panics except [add_bits]

  bytes = @encoding.add(part)
  proof each_symbol_takes_a_bit(@encoding.code, @encoding.input)
  @symbol_count += part.size
  @checksum.add(bytes)
  bytes
}

// It only fails if a part has.
pub fn Packing.finish(self) -> PackingEnd fails MissingWord {
  claim if @encoding.failure is some(first) {
    fails MissingWord(missing) and missing == first
  } else {
    succeeds
      and result.header.size == @header_size
      and is_packing(result.header + @encoding.given + result.rest, @encoding.code, @encoding.input)
  }

  claim never panics

  end = @encoding.finish()
  var checksum = copy @checksum
  checksum.add(end.rest)
  description = describe(@encoding.code, @symbol_count, end.bit_count)
  header = concat([magic, checksum.value_with(description).be_bytes(), description])
  proof makes_packing(
    header,
    description,
    @encoding.given + end.rest,
    @encoding.code,
    @encoding.input,
  )
  PackingEnd { rest: end.rest, header }
}
