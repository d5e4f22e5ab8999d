// Unpacks data that arrives in parts.

import ../checksum { RunningChecksum }
import ../decoder { Threads }
import ../packed { Counts, Damaged, check_counts }
import ./decoding { Progress }
import ./header { Header, HeaderReader }

pub type Unpacking { threads: Threads, stage: Stage }

type Stage = in_header(HeaderReader) | in_stream(Body) | failed(Damaged)

pub fn Unpacking.new(threads: Threads) -> Unpacking {
  Unpacking { threads, stage: :in_header(HeaderReader.new()) }
}

// Returns the symbols whose words this part completes. They may be wrong, so trust none of them
// until `finish` has succeeded. Only `not_packed` and `bad_code` are found before then.
pub fn Unpacking.add(edit self, part: [u8]) -> List<u8> fails Damaged {
  match edit @stage {
    :in_header(reader) => {
      found = reader.add(part) catch damage {
        @stage = :failed(damage)
        fail damage
      }

      header = found else return []
      var body = Body.new(header, @threads)
      symbols = body.add(part[header.taken..], @threads)
      @stage = :in_stream(body)
      symbols
    }
    :in_stream(body) => body.add(part, @threads)
    :failed(damage) => fail damage
  }
}

// Returns how many symbols there were, or fails as `unpack` would for all the parts joined.
pub fn Unpacking.finish(edit self) -> Size fails Damaged {
  @verdict() catch damage {
    @stage = :failed(damage)
    fail damage
  }
}

fn Unpacking.verdict(self) -> Size fails Damaged {
  match @stage {
    :in_header(reader) => fail reader.damage_at_end()
    :in_stream(body) => body.verdict()
    :failed(damage) => fail damage
  }
}

// A body whose header has been read.
type Body { counts: Counts, stated_checksum: u64?, checksum: RunningChecksum, progress: Progress }

fn Body.new(header: Header, threads: Threads) -> Body {
  var checksum = RunningChecksum.new()
  checksum.add(header.body, threads)
  Body {
    counts: header.counts,
    stated_checksum: header.checksum,
    checksum,
    progress: Progress.new(header.code, header.counts.bits, threads),
  }
}

fn Body.add(edit self, part: [u8], threads: Threads) -> List<u8> {
  if @stated_checksum is not none { @checksum.add(part, threads) }

  // It reads on past the header's count of symbols, since a bit with no word is the worse damage.
  wanted = i128(@counts.symbols) - @progress.symbol_count
  var symbols = @progress.add(part)
  symbols.truncate(Int(wanted.clamp(0, symbols.size)))
  symbols
}

fn Body.verdict(self) -> Size fails Damaged {
  (symbol_count, bit_count) = check_counts(@counts, @progress.code, @progress.available / 8)
  if @progress.boundary != bit_count { fail :no_word(@progress.boundary) }
  if @progress.symbol_count != symbol_count { fail :wrong_count }
  if @stated_checksum is some(stated) and stated != @checksum.value() { fail :wrong_checksum }
  symbol_count
}
