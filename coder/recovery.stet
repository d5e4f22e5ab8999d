// Measures how quickly a code falls back into step, by making guesses at real data. A formula based
// on the counts alone would miss runs and repeats, which are what keep a guess out of step longest.

import ./code { Code, Length, max_length }
import ./spellings { Spellings, bits_in, length_in, spellings_of }
import ./spread { spread, spread_starts }
import ./writing { first_missing }

const sample_size = 1 << 16
const probe_count = 2048

// A guess is followed for this many bits.
const horizon = 4096

// How `probes` guesses fared. `lost` of them weren't in step within 4,096 bits, and each of those
// adds that many to `total_bits`. A guess that gets stuck starts again, as the decoder's do.
pub data Recovery { probes: Size, lost: Size, total_bits: Size }

// Returns how many bits a guess took to fall into step, on average. With no data, that's 0.
pub fn Recovery.mean_bits(self) -> F64 {
  if @probes == 0 { 0.0 } else { F64(@total_bits) / F64(@probes) }
}

// Symbols from all through some data, and their places in it. A guess starts in the word for one of
// them, and is followed through the data itself, so that it meets each run at its true length.
pub type Sample { pub readonly data: [u8], places: List<Size>, pub readonly symbols: List<u8> }

pub fn Sample.of(data: [u8]) -> Sample {
  claim result.data == data

  places = spread(data.size, sample_size)
  Sample { data, places, symbols: places.map(place => data[place]) }
}

// Codes with the same lengths are probed at the same bits, so the comparison between them is fair.
pub fn Sample.measure(self, code: Code) -> Recovery {
  proved require first_missing(code, @data) is none

  (spellings, stride) = (spellings_of(code), code.stride())
  var recovery = Recovery { probes: 0, lost: 0, total_bits: 0 }

  // Bits are counted as if the sample's words were written one after another.
  bit_count = @symbols.sum(symbol => length_in(spellings[symbol]))
  var index: Size = 0, word_start = 0
  for start in spread_starts(bit_count, stride, probe_count) {
    while word_start + length_in(spellings[@symbols[index]]) <= start {
      word_start += length_in(spellings[@symbols[index]])
      index += 1
    }

    bits = bits_to_recover(code, spellings, stride, @data, @places[index], start - word_start)
    recovery.probes += 1
    recovery.lost += Int(bits is none)
    recovery.total_bits += bits else horizon
  }

  recovery
}

// Returns how far a guess goes to its first true boundary, or none if it's lost. It starts
// `skipped` bits into the word for `data[place]`. The spellings and the stride are the code's.
simd fn bits_to_recover(
  code: Code,
  spellings: Spellings,
  stride: Length,
  data: [u8],
  place: Size,
  skipped: Size,
) -> Size? {
  require place < data.size

  var ahead = Lookahead { place, skipped }, distance: Size = 0
  while distance <= horizon {
    // One filling does for several words.
    ahead.fill(spellings, data)
    start = distance
    while distance <= horizon {
      if ahead.is_at_boundary() { return distance }
      word = code.match_window(ahead.window) else break
      if word.length > ahead.size { break }
      ahead.pass(word.length)
      distance += word.length
    }

    // No word starts here, so the guess starts again at the next bit where a boundary could be.
    if distance == start {
      ahead.pass(stride)
      distance += stride
    }
  }

  none
}

// The next `size` bits of the data's stream, which is only written as far as a guess needs it.
// `boundaries` has a 1 wherever a word starts in `window`. The bits after these start `skipped`
// bits into the word for the symbol at `place`.
type Lookahead { window: u64 = 0, boundaries: u64 = 0, size: Size = 0, place: Size, skipped: Size }

// Writes enough for any word. The data begins again after its end, so that a guess never runs out.
inline fn Lookahead.fill(edit self, spellings: Spellings, data: [u8]) {
  while @size < max_length {
    spelling = spellings[data[@place]]
    length =
      Length.of(length_in(spelling)) else panic("the code has a word for each byte of the data")
    left = length - @skipped
    @window |= (bits_in(spelling) <<% @skipped) >> @size
    @boundaries |= u64(@skipped == 0) << (63 - @size)
    if @size + left > 64 {
      (@size, @skipped) = (64, @skipped + 64 - @size)
    } else {
      @size += left
      (@place, @skipped) = (if @place + 1 == data.size { 0 } else { @place + 1 }, 0)
    }
  }
}

inline fn Lookahead.is_at_boundary(self) -> Bool { @boundaries >> 63 == 1 }

inline fn Lookahead.pass(edit self, bits: Size) {
  (@window, @boundaries, @size) = (@window <<% bits, @boundaries <<% bits, @size - bits)
}
