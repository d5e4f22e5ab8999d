// Measures how quickly a code falls back into step, by making guesses at real data. A formula based
// on the counts alone would miss runs and repeats, which are what keep a guess out of step longest.

import random
import ./code { Code, max_length }
import ./encoder { MissingWord }
import ./stream { Stream }

const excerpt_count = 256
const excerpt_size = 256
const probe_count = 2048

// A guess is followed for this many bits.
const horizon = 4096

// How `probes` guesses fared. `lost` of them got stuck, or weren't in step within 4,096 bits, and
// each of those adds that many to `total_bits`.
pub data Recovery { probes: Size, lost: Size, total_bits: Size }

// Returns how many bits a guess took to fall into step, on average. With no data, that's 0.
pub fn Recovery.mean_bits(self) -> F64 {
  if @probes == 0 { 0.0 } else { F64(@total_bits) / F64(@probes) }
}

// Excerpts from all through some data. Guesses start in the first `probed` symbols. After those the
// excerpts begin again, so that no guess reaches the end before its horizon.
pub type Sample { pub readonly symbols: List<u8>, probed: Size }

pub fn Sample.of(data: [u8]) -> Sample {
  var symbols = List<u8>()
  if data.size <= excerpt_count * excerpt_size {
    symbols.extend(data)
  } else {
    for i in 0..excerpt_count {
      start = i * (data.size / excerpt_count)
      symbols.extend(data[start..start + excerpt_size])
    }
  }

  probed = symbols.size
  if probed > 0 {
    for i in 0..horizon + max_length { symbols.push(symbols[i]) }
  }

  Sample { symbols, probed }
}

// Codes with the same lengths are probed at the same bits, so the comparison between them is fair.
pub fn Sample.measure(self, code: Code) -> Recovery fails MissingWord {
  var recovery = Recovery { probes: 0, lost: 0, total_bits: 0 }
  if @probed == 0 { return recovery }
  encoded = encoder.encode(code, @symbols)
  var lengths = [u8(0); 256]
  for word in code.words { lengths[word.symbol] = u8(word.length) }

  // A probe only has to follow its guess, since the true boundaries are known.
  var is_boundary = List.filled(encoded.bit_count + 64, false)
  probed_bits = mark_boundaries(@symbols[..@probed], lengths, edit is_boundary)
  _ = mark_boundaries(@symbols[@probed..], lengths, edit is_boundary[probed_bits..])
  for start in probe_starts(probed_bits, code.stride()) {
    bits = bits_to_recover(code, encoded.stream(), is_boundary, start)
    recovery.probes += 1
    recovery.lost += Int(bits is none)
    recovery.total_bits += bits else horizon
  }

  recovery
}

// Marks the bit that each symbol's word starts at, and returns where the last one ends.
fn mark_boundaries(symbols: [u8], lengths: [u8; 256], edit is_boundary: [Bool]) -> Size {
  var at: Size = 0
  for symbol in symbols {
    is_boundary[at] = true
    at += lengths[symbol]
  }

  at
}

// Returns how far a guess goes to its first true boundary, or none if it's lost.
simd fn bits_to_recover(code: Code, stream: Stream, is_boundary: [Bool], start: Size) -> Size? {
  var at = start
  while at - start <= horizon {
    // One window does for several words.
    window = stream.window(at)
    var used = 0
    while at + used - start <= horizon {
      if is_boundary[at + used] { return at + used - start }
      word = code.match_window(window <<% used) else break
      if used + word.length > max_length { break }
      used += word.length
    }

    if used == 0 { return none }
    at += used
  }

  none
}

// Returns positions in order, at multiples of `stride` as the decoder's are. If there are too many
// to try them all, it takes one at random from each of a number of equal stretches, since evenly
// spaced ones could keep time with the data.
fn probe_starts(bit_count: Size, stride: Size) -> List<Size> {
  require stride > 0

  places = bit_count / stride
  count = min(places, probe_count)
  var rng = random.new(0)
  List.filled_by(count, i => stride * rng.between(i * places / count, (i + 1) * places / count - 1))
}
