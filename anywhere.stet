// A prefix coder whose one unbroken stream of bits is decoded by many threads, with no index.

pub module

import ./coder/code as codes
import ./coder/encoder
import ./coder/stream as streams

pub type Length = codes.Length

pub type Code = codes.Code
pub type Word = codes.Word
pub type BadCode = codes.BadCode
pub type Stream = streams.Stream
pub type Encoded = encoder.Encoded
pub type MissingWord = encoder.MissingWord

// Writes each byte's word, one after another, with nothing to mark where any of them starts.
pub fn encode(code: Code, data: [u8]) -> Encoded fails MissingWord { encoder.encode(code, data) }
