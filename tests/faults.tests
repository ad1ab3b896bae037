// Ways for a caller's function to go wrong.

import random

pub data Unplugged {}

// Fills y with noise, at a scale from nothing to nearly the most that's accepted.
pub fn answer_at_random(edit y: [F64], edit rng: random.Rng) {
  scale = [0.0, 5e-324, 1e-320, 1e-160, 1.0, 1e299][rng.below(6)]
  for edit item in y { item = scale * F64(rng.between(-1, 1)) }
}
