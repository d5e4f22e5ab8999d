// Decides how a stream's decoding is divided among threads.

import ./code { Code, max_length }
import ./lanes { lane_count }
import ./stream { Stream }
import ./style { Style, style_for }
import ./uniform { Uniform }

// Larger pieces make threads wait for each other less often, but take more scratch space.
const max_piece_symbols = 1 << 17

// So no piece has more bits than this, even once it's rounded up to a whole word.
pub const max_piece_bits = (max_piece_symbols + 1) * max_length

// A smaller piece wouldn't be worth a seam.
const min_piece_bits = 1 << 12

// Less than this wouldn't be worth a thread.
const min_thread_bits = 1 << 18

// More threads than this would spend longer on their scratch space and their many pieces than they
// could save, unless each had a core. A package can't ask how many cores there are.
const max_threads = 64

// Looking for a seam is several times slower than reading a piece again, so it's given up after
// this many bits.
pub const max_seam_bits = 1 << 15

// A caller's limit on threads, and how many of those are used.
pub type Threads = Int where it >= 1
pub type UsedThreads = Int where 1 <= it <= max_threads

// How the work is divided, which never changes the result.
pub data Plan {
  threads: UsedThreads,
  piece_bits: Size where it > 0,
  seam_bits: Size = max_seam_bits,
  style: Style = :pairs,
  // If there is one, it does the decoding, with no guesses.
  uniform: Uniform? = none,
}

// Whether the proofs cover a plan. They take it that no word is longer than a piece.
pub spec fn Plan.suits(self, code: Code) -> Bool {
  @style.suits(code)
    and (if @uniform is some(uniform) { uniform.is_for(code) })
    and max_length <= @piece_bits <= max_piece_bits
}

// Divides a stream evenly into as few rounds as it can.
pub fn Plan.of(code: Code, stream: Stream, threads: Threads) -> Plan {
  claim result.suits(code) and result.threads <= threads

  (useful_threads, piece_bits) = divide(code, stream.bit_count, threads)
  Plan {
    threads: useful_threads,
    piece_bits,
    style: style_for(code, stream),
    uniform: Uniform.of(code),
  }
}

// Returns zeros to decode into. A round of guesses would come to a page of new memory on several
// threads at once, and have the system clear it once for each. So each thread touches its own now.
pub fn Plan.new_output(self, size: Size) -> List<u8> {
  claim result.size == size

  var output = List.filled(size, u8(0))
  if @threads > 1 and @uniform is none {
    output.parallel_chunks(max(1, size.ceil_div(@threads)), (_, edit part) => {
      for i in 0..part.size by 4096 { part[i] = 0 }
    })
  }

  output
}

// Returns how many threads are worth using, and the size of a piece.
fn divide(code: Code, bit_count: Size, threads: Threads) -> (UsedThreads, Size) {
  claim result.0 <= threads and min_piece_bits <= result.1 <= max_piece_bits
  claim never panics

  useful_threads = min(threads, (bit_count / min_thread_bits).clamp(1, max_threads))
  pieces_per_round = useful_threads * lane_count
  most_bits = max_piece_symbols * code.shortest_length()
  rounds = max(1, bit_count.ceil_div(pieces_per_round).ceil_div(most_bits))
  piece_bits = max(min_piece_bits, bit_count.ceil_div(rounds * pieces_per_round))
  proof shares_are_small(bit_count, pieces_per_round, most_bits, rounds)
  (useful_threads, piece_bits.round_up(code.stride()))
}

proof fn shares_are_small(bits: Int, pieces: Int, most: Int, rounds: Int) {
  require bits >= 0,
    pieces >= 1,
    most >= 1,
    rounds >= 1,
    rounds >= bits.ceil_div(pieces).ceil_div(most)
  claim bits.ceil_div(rounds * pieces) <= most
}
