// Unpacks data that arrives in parts.

import ../checksum { RunningChecksum }
import ../plan { Threads }
import ../packed {
  Damaged, Extent, check_counts, is_doomed, judge, stream_is_judged, unpack_plainly,
}
import ../stream { add_bits }
import ./decoding { Progress, can_be_joined }
import ./header { Header, HeaderReader }

pub type Unpacking { threads: Threads, stage: Stage }
  claim if @stage is :in_header(reader) { reader.is_waiting() }

type Stage = in_header(HeaderReader) | in_stream(Body) | failed(Damaged)

// All the parts that it has had, unless it has failed.
spec fn Unpacking.input(self) -> [u8] {
  match @stage {
    :in_header(reader) => reader.bytes
    :in_stream(body) => body.input()
    :failed(_) => []
  }
}

// All that those parts gave, if they can be joined.
spec fn Unpacking.given(self) -> [u8] {
  if @stage is :in_stream(body) { body.given() } else { [] }
}

spec fn Unpacking.failure(self) -> Damaged? {
  if @stage is :failed(damage) { damage } else { none }
}

// Whether it has had this input and given these symbols, and hasn't failed.
pub spec fn Unpacking.has_had(self, input: [u8], given: [u8]) -> Bool {
  @failure() is none and @input() == input and @given() == given
}

pub fn Unpacking.new(threads: Threads) -> Unpacking {
  claim result.has_had([], [])
  claim never panics

  Unpacking { threads, stage: :in_header(HeaderReader.new()) }
}

// Returns the symbols whose words this part completes. They may be wrong, so trust none of them
// until `finish` has succeeded. Only `not_packed` and `bad_code` are found before then.
pub fn Unpacking.add(edit self, part: [u8]) -> List<u8> fails Damaged {
  spec input = (old self).input() + part

  claim if fails Damaged(damage) { @failure() == damage }
  claim if (old self).failure() is some(earlier) {
    fails Damaged(damage) and damage == earlier
  } else if fails Damaged(damage) {
    damage is :not_packed | :bad_code and is_doomed(input, damage)
  } else {
    succeeds
      and @failure() is none
      and @input() == input
      and if can_be_joined(input) { @given() == (old self).given() + result }
  }

  claim never panics except [add_bits, "deep recursion"]
  claim terminates

  match edit @stage {
    :in_header(reader) => {
      earlier = reader.bytes.size
      found = reader.add(part) catch damage {
        @stage = :failed(damage)
        fail damage
      }

      header = found else return []
      var body = Body.new(header, @threads)
      symbols = body.add(part[header.bytes.size - earlier..], @threads)
      @stage = :in_stream(body)
      symbols
    }
    :in_stream(body) => body.add(part, @threads)
    :failed(damage) => fail damage
  }
}

// Returns how many symbols there were, or fails as `unpack` would for all the parts joined.
pub fn Unpacking.finish(edit self) -> Size fails Damaged {
  spec input = (old self).input()

  claim if fails Damaged(damage) { @failure() == damage } else { identical(self, old self) }
  claim if (old self).failure() is some(earlier) {
    fails Damaged(damage) and damage == earlier
  } else if can_be_joined(input) {
    if fails Damaged(damage) {
      unpack_plainly(input) fails Damaged(found) and found == damage
    } else {
      succeeds and unpack_plainly(input) == @given() and result == @given().size
    }
  }

  claim never panics

  @verdict() catch damage {
    @stage = :failed(damage)
    fail damage
  }
}

fn Unpacking.verdict(self) -> Size fails Damaged {
  match @stage {
    :in_header(reader) => fail reader.damage_at_end()
    :in_stream(body) => body.verdict()
    :failed(damage) => fail damage
  }
}

// A body whose header has been read.
type Body { header: Header, checksum: RunningChecksum, progress: Progress }
  claim @progress.is_sound()
    and identical(@progress.code, @header.code)
    and @progress.stated_bits == @header.counts.bits
  claim if @header.checksum is not none { @checksum.bytes == @header.description + @progress.input }

spec fn Body.input(self) -> [u8] { @header.bytes + @progress.input }

// What one plain reading finds in the stream so far, up to the header's count of symbols.
spec fn Body.given(self) -> [u8] {
  symbols = @progress.reading().symbols
  symbols[..min(symbols.size, Int(@header.counts.symbols))]
}

fn Body.new(header: Header, threads: Threads) -> Body {
  claim result.input() == header.bytes and result.given() == []

  var checksum = RunningChecksum.new()
  checksum.add(header.description, threads)
  Body { header, checksum, progress: Progress.new(header.code, header.counts.bits, threads) }
}

fn Body.add(edit self, part: [u8], threads: Threads) -> List<u8> {
  claim @input() == (old self).input() + part
  claim if can_be_joined(@input()) { @given() == (old self).given() + result }

  if @header.checksum is not none { @checksum.add(part, threads) }

  // It reads on past the header's count of symbols, since a bit with no word is the worse damage.
  wanted = i128(@header.counts.symbols) - @progress.symbol_count
  var symbols = @progress.add(part)
  symbols.truncate(Int(wanted.clamp(0, symbols.size)))
  symbols
}

fn Body.verdict(self) -> Size fails Damaged {
  claim if can_be_joined(@input()) {
    if fails Damaged(damage) {
      unpack_plainly(@input()) fails Damaged(found) and found == damage
    } else {
      succeeds and unpack_plainly(@input()) == @given() and result == @given().size
    }
  }

  proof {
    if can_be_joined(@input()) {
      stream_is_judged(
        @header.bytes, @header.checksum, @header.counts, @header.words, @header.code,
        @progress.input,
      )
    }
  }

  stated = check_counts(@header.counts, @header.code, @progress.available / 8)
  found = Extent { symbols: @progress.symbol_count, bits: @progress.boundary }
  judge(stated, found, () => @header.checksum is some(sum) and sum != @checksum.value())
  stated.symbols
}
