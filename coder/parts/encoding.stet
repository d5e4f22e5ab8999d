// Encodes data that arrives in parts.

import ../code { Code }
import ../encoder { MissingWord, encode_after }
import ../stream { add_bits }

pub type Encoding {
  internal readonly code: Code,
  bit_count: Size = 0,
  // The stream's last byte if it isn't full yet, padded with zeros.
  rest: List<u8> = [],
  failure: MissingWord? = none,
}

// `rest` ends the stream. It's the padded last byte, or is empty if there's none.
pub data EncodingEnd { rest: List<u8>, bit_count: Size }

pub fn Encoding.new(take code: Code) -> Encoding { Encoding { code } }

// Returns the bytes of the stream that this part completes.
pub fn Encoding.add(edit self, part: [u8]) -> List<u8> fails MissingWord {
  if @failure is some(missing) { fail missing }
  skipped = @bit_count % 8
  var (bytes, bit_count) = encode_after(skipped, @code, part) catch missing {
    @failure = missing
    fail missing
  }

  if skipped > 0 { bytes[0] |= @rest[0] }
  @bit_count = add_bits(@bit_count, bit_count)
  @rest = bytes.split_off((skipped + bit_count) / 8)
  bytes
}

// It only fails if a part has.
pub fn Encoding.finish(self) -> EncodingEnd fails MissingWord {
  if @failure is some(missing) { fail missing }
  EncodingEnd { rest: @rest, bit_count: @bit_count }
}
