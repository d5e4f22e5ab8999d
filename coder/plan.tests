import random
import ./guess { room_for }
import ./plain

test "a plan only starts guesses where a boundary could be" (bit_count: Size, threads: Threads) {
  code = Code.of(plain.lettered(["000", "111000"]))
  (used, piece_bits) = divide(code, bit_count, threads)
  expect piece_bits % 3 == 0 and piece_bits < 3 * max_piece_symbols + 3
  expect used == min(threads, max_threads) or used >= bit_count / min_thread_bits
  expect used <= threads
}

// Scratch space has to be cleared, and each thread looks through all of a round's pieces. So a
// round that grew with the stream would make the time grow with its square.
test "no stream or limit on threads makes a round large" (seed: u64, threads: Threads) {
  var rng = random.new(seed)
  code = Code.of(plain.any_words(edit rng))
  bit_count = rng.below(1 << rng.between(1, 56))
  for limit in [threads, 1 << rng.below(63), Int.max_value()] {
    (used, piece_bits) = divide(code, bit_count, limit)
    pieces = used * lane_count
    expect pieces <= 10_000 and pieces * room_for(code, piece_bits) <= 300_000_000
  }
}
