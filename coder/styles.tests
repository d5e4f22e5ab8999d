// Lets a test try a style whether or not it suits the stream.

import random
import ./code { Word }
import ./style { Style }

pub fn any_style(words: [Word], edit rng: random.Rng) -> Style {
  if words.first_where(word => word.length == 1) is some(common) and rng.chance(0.5) {
    return :streaks(common)
  }

  if rng.chance(0.5) { :pairs } else { :fours }
}
