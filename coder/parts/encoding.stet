// Encodes data that arrives in parts.

import ../code { Code }
import ../encoder { MissingWord, encode_after }
import ../stream { add_bits }
import ../writing { bits_for, first_missing, is_packed, packs_more, writes_both }

pub type Encoding {
  internal readonly code: Code,
  bit_count: Size = 0,
  // The stream's last byte if it isn't full yet, padded with zeros.
  rest: List<u8> = [],
  internal readonly failure: MissingWord? = none,
  // All the parts that succeeded, and all that they gave.
  internal readonly input: ProofOnly<List<u8>> = proof_only([]),
  internal readonly given: ProofOnly<List<u8>> = proof_only([]),
}
  claim first_missing(@code, @input) is none and @bit_count == bits_for(@code, @input).size
  claim @given.size == @bit_count / 8 and @rest.size == Int(@bit_count % 8 > 0)
  claim is_packed(@given + @rest, bits_for(@code, @input))

// Whether it was started with this code, has had this input and given these bytes, and hasn't
// failed.
pub spec fn Encoding.has_had(self, code: Code, input: [u8], given: [u8]) -> Bool {
  identical(@code, code) and @input == input and @given == given and @failure is none
}

// The failure that a part will get, if any.
internal spec fn Encoding.refusal(self, part: [u8]) -> u8? {
  @failure?.symbol else first_missing(@code, part)
}

// `rest` ends the stream. It's the padded last byte, or is empty if there's none.
pub data EncodingEnd { rest: List<u8>, bit_count: Size }

pub fn Encoding.new(take code: Code) -> Encoding {
  claim result.has_had(code, [], [])
  claim never panics

  Encoding { code }
}

// Returns the bytes of the stream that this part completes.
pub fn Encoding.add(edit self, part: [u8]) -> List<u8> fails MissingWord {
  claim if (old self).refusal(part) is some(first) {
    fails MissingWord(missing)
      and missing.symbol == first
      and identical(self, Encoding { ..old self, failure: missing })
  } else {
    succeeds and @has_had(old @code, old @input + part, old @given + result)
  }

  claim never panics except [add_bits]

  if @failure is some(missing) { fail missing }
  skipped = @bit_count % 8
  var (bytes, bit_count) = encode_after(skipped, @code, part) catch missing {
    @failure = missing
    fail missing
  }

  spec fresh = bytes
  if skipped > 0 { bytes[0] |= @rest[0] }
  proof {
    writes_both(@code, @input, part)
    packs_more(@given, @rest, bits_for(@code, @input), fresh, bits_for(@code, part), bytes)
  }

  @bit_count = add_bits(@bit_count, bit_count)
  @rest = bytes.split_off((skipped + bit_count) / 8)
  @input = proof_only(@input + part)
  @given = proof_only(@given + bytes)
  bytes
}

// It only fails if a part has.
pub fn Encoding.finish(self) -> EncodingEnd fails MissingWord {
  spec bits = bits_for(@code, @input)

  claim if @failure is some(first) {
    fails MissingWord(missing) and missing == first
  } else {
    succeeds
      and result.bit_count == bits.size
      and @given.size + result.rest.size == bits.size.ceil_div(8)
      and is_packed(@given + result.rest, bits)
  }

  claim never panics

  if @failure is some(missing) { fail missing }
  EncodingEnd { rest: @rest, bit_count: @bit_count }
}
