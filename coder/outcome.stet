// What a decoding tells its caller, beside the symbols.

// No word starts at this bit, or the stream ends inside the one that does. All before it is whole
// words.
pub data NoWord { at: Size }

pub NoWord is Shown {
  fn text(self) -> Text { "no whole word starts at bit {@at}" }
}

// The stream is whole words, but the output is too short for them.
pub data NoRoom { needed: Size }

pub NoRoom is Shown {
  fn text(self) -> Text { "the output needs room for {@needed} symbols" }
}

// How a decoding went. Only `symbol_count` is the same for any number of threads.
pub data Report {
  symbol_count: Size = 0,
  // Pieces whose guess fell into step and was kept.
  joined: Size = 0,
  // How many bits those guesses took to fall into step, in all.
  recovery_bits: Size = 0,
  // Pieces whose guess was thrown away, so that one thread had to read them again.
  read_again: Size = 0,
}
