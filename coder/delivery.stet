// Copies confirmed symbols to the output, a little at a time.
//
// One large copy would leave the core waiting for memory. Small ones between runs of lookups find
// that the processor has fetched their memory in the meantime.

// It copies `bytes`, as far as the end of the output. What's left of them is `current`, and then
// `later`, and goes at index `to`.
pub type Delivery {
  current: [u8],
  later: [[u8]],
  pub readonly to: Size,
  pub readonly bytes: ProofOnly<List<u8>>,
}
  claim @to <= @bytes.size and @bytes[@to..] == @current + joined(@later)

pub spec fn joined(sources: [[u8]]) -> [u8] {
  opaque
  first = sources.first() else return []
  first + joined(sources[1..])
}

pub proof fn joins_one_more(sources: [[u8]], last: [u8]) {
  claim joined(sources + [last]) == joined(sources) + last
  decreases sources.size

  if sources.size > 0 { joins_one_more(sources[1..], last) }
}

// Prepares to copy what `sources` have between them, after their first `skipped` bytes.
pub fn Delivery.new(sources: [[u8]], skipped: Size) -> Delivery {
  spec all = joined(sources)

  claim result.to == 0 and result.bytes == all[min(skipped, all.size)..]

  var left = skipped
  for i, source in sources {
    invariant left <= skipped
      and skipped - left <= all.size
      and all[skipped - left..] == joined(sources[i..])

    if left < source.size {
      return Delivery {
        current: source[left..],
        later: sources[i + 1..],
        to: 0,
        bytes: proof_only(all[skipped..]),
      }
    }

    left -= source.size
  }

  Delivery { current: [], later: [], to: 0, bytes: proof_only([]) }
}

// Whether the output has all that's been copied.
pub spec fn Delivery.has_reached(self, output: [u8]) -> Bool {
  @to <= output.size and every i in 0..@to { output[i] == @bytes[i] }
}

// Copies `size` more bytes, or fewer if that fills the output or empties the sources.
pub fn Delivery.advance(edit self, edit output: [u8], size: Size) {
  claim @bytes == old @bytes
  claim if (old self).has_reached(old output) {
    @has_reached(output) and @to == min(old @to + size, min(output.size, @bytes.size))
  }

  claim never panics
  claim terminates

  end = min(@to + size, output.size)
  while @to < end {
    decreases (@later.size, end - @to)

    if @current.is_empty() {
      if @later.is_empty() { return }
      (@current, @later) = (@later[0], @later[1..])
    }

    step = min(@current.size, end - @to)
    output[@to..@to + step].copy_from(@current[..step])
    @current = @current[step..]
    @to += step
  }
}
