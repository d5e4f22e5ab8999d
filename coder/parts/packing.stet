// Packs data that arrives in parts.
//
// The checksum covers the header's counts, which come first and are known last. So it's drafted
// with zeros for those, and mended at the end.

import ../checksum { DraftChecksum }
import ../code { Code }
import ../encoder { MissingWord }
import ../packed { body_header, magic, size_of_header }
import ./encoding { Encoding }

pub type Packing {
  // How much room to leave in front of the stream.
  pub readonly header_size: Size,
  encoding: Encoding,
  symbol_count: Size = 0,
  checksum: DraftChecksum,
}

// `rest` ends the stream. It's the padded last byte, or is empty if there's none.
pub data PackingEnd { rest: List<u8>, header: List<u8> }

pub fn Packing.new(take code: Code) -> Packing {
  var checksum = DraftChecksum.new()
  checksum.add(body_header(code, 0, 0))
  Packing { header_size: size_of_header(code), encoding: Encoding.new(code), checksum }
}

// Returns the bytes of the stream that this part completes.
pub fn Packing.add(edit self, part: [u8]) -> List<u8> fails MissingWord {
  bytes = @encoding.add(part)
  @symbol_count += part.size
  @checksum.add(bytes)
  bytes
}

// It only fails if a part has.
pub fn Packing.finish(self) -> PackingEnd fails MissingWord {
  end = @encoding.finish()
  var checksum = copy @checksum
  checksum.add(end.rest)
  start = body_header(@encoding.code, @symbol_count, end.bit_count)
  PackingEnd {
    rest: end.rest,
    header: concat([magic, checksum.value_with(start).be_bytes(), start]),
  }
}
