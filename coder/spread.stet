// Chooses where to take a sample.

import random
import ./code { Length }

// Returns `most` places from 0 up to `size`, in order, or all of them if there are no more than
// that. Each is drawn from one of a number of equal stretches, since evenly spaced ones could keep
// time with the data. A place that two stretches share may be drawn for both.
pub fn spread(size: Size, most: Size) -> List<Size> {
  claim result.size == min(size, most) and every place in result { place < size }
  claim never panics

  count = min(size, most)
  var rng = random.new(0)
  List.filled_by(count, i => Size((i128(i) * size + rng.below(size)) / count))
}

// The same, for the bits of a stream that guesses can start at, which are the multiples of
// `stride`.
pub fn spread_starts(bit_count: Size, stride: Length, most: Size) -> List<Size> {
  claim every start in result { start < bit_count and start % stride == 0 }
  claim never panics

  spread(bit_count / stride, most).map(place => Size(stride * place))
}
