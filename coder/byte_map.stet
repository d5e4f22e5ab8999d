// A table from bytes to bytes, which a loop can read for a whole vector at once.

// A vector can look up its bytes in a table of 64, but not in a larger one.
pub type ByteMap { quarters: [[u8; 64]; 4] }

pub fn ByteMap.of(value_for: fn(u8) -> u8) -> ByteMap {
  claim every key: u8 { result.get(key) == value_for(key) }

  var quarters = [[u8(0); 64]; 4]
  for key in 0..256 { quarters[key >> 6][key & 63] = value_for(u8(key)) }
  ByteMap { quarters }
}

pub inline fn ByteMap.get(self, key: u8) -> u8 {
  claim result == @quarters[key >> 6][key & 63]

  low = if key & 64 == 0 { @quarters[0][key & 63] } else { @quarters[1][key & 63] }
  high = if key & 64 == 0 { @quarters[2][key & 63] } else { @quarters[3][key & 63] }
  if key < 128 { low } else { high }
}
