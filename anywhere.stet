// A prefix coder whose one unbroken stream of bits is decoded by many threads, with no index.

pub module

import ./coder/code as codes
import ./coder/stream as streams

pub type Length = codes.Length

pub type Code = codes.Code
pub type Word = codes.Word
pub type BadCode = codes.BadCode
pub type Stream = streams.Stream
