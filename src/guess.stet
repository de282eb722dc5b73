// The sampler's first guess, which has one site in each sequence.

import random { Rng }
import ./alignment { Alignment }
import ./space { Space }

pub fn at_random(space: Space, edit rng: Rng) -> Alignment {
  var guess = Alignment(space)
  for index, track in space.tracks { guess.set(space, index, rng.below(track.starts.size)) }
  guess
}
