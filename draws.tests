// Helps tests to make random choices.

import random { Rng }

pub fn pick<T: Copy + Owned>(edit rng: Rng, choices: [T]) -> T {
  rng.choice(choices) else panic("no choices")
}
