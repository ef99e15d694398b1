// The stream that's the hardest known to estimate. The scripts in test/ use it too, and they can't
// import a .tests file.

import random { Rng }

// Half of the stream is common keys, and half never recurs. It's hardest when the common keys take
// up about half of the meter, and the rest has to show how much of the stream never recurs.
pub fn key_at(at: Int, common_keys: Int, edit rng: Rng) -> Int {
  if rng.chance(0.5) { -1 - rng.below(common_keys) } else { at }
}
