// What each way of reading a stream gives to the decoder.

import ./code { Code }
import ./reading { Reading, leads_to, read_from }
import ./stream { Stream }

// True symbols that are ready to be written. They run up to number `end`, and to bit `boundary`.
// The whole reading will probably have no more than `likely_count`.
pub data Batch { end: Size, boundary: Size, likely_count: Size }

// A reading of the words that start from bit `from` up to `limit`.
pub spec data Task { code: Code, stream: Stream, from: Int, limit: Int }

pub spec fn Task.plain(self) -> Reading { read_from(@code, @stream, @from) }

// Whether this is a true batch to follow `passed` symbols, or is none because those are all.
pub spec fn Task.is_next(self, passed: Int, next: Batch?) -> Bool {
  plain = @plain()
  if next is some(batch) {
    0 <= passed <= batch.end <= plain.symbols.size
      and leads_to(@code, @stream, [], @from, plain.symbols[..batch.end], batch.boundary)
  } else {
    if @limit == @stream.bit_count { plain.end == @limit and plain.symbols.size == passed }
  }
}

pub spec fn Task.is_damaged_at(self, at: Int) -> Bool { at == @plain().end < @stream.bit_count }
