// Copies confirmed symbols to the output, a little at a time.
//
// One large copy would leave the core waiting for memory. Small ones between runs of lookups find
// that the processor has fetched their memory in the meantime.

// What's left to copy is `current`, and then `later`, as far as the end of the output. It goes at
// index `to`.
pub type Delivery { current: [u8], later: [[u8]], to: Size }

// Prepares to copy what `sources` have between them, after their first `skipped` bytes.
pub fn Delivery.new(sources: [[u8]], skipped: Size) -> Delivery {
  var left = skipped
  for i, source in sources {
    if left < source.size {
      return Delivery { current: source[left..], later: sources[i + 1..], to: 0 }
    }

    left -= source.size
  }

  Delivery { current: [], later: [], to: 0 }
}

// Copies `size` more bytes, or fewer if that fills the output.
pub fn Delivery.advance(edit self, edit output: [u8], size: Size) {
  end = min(@to + size, output.size)
  while @to < end {
    if @current.is_empty() { (@current, @later) = (@later[0], @later[1..]) }
    step = min(@current.size, end - @to)
    output[@to..@to + step].copy_from(@current[..step])
    @current = @current[step..]
    @to += step
  }
}
