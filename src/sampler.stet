// The Gibbs sampler, which looks for the alignment with the highest score.

import random { Rng }
import ./alignment { Alignment, is_shared }
import ./climb { climb_briefly, climb_to_peak }
import ./scan { draw }
import ./space { Space }

// How often the sampler stops to see which peak it's near.
const sweeps_per_climb = 10

// Runs the sampler from a guess, and returns the best alignment that it came near.
pub fn sample(space: Space, take guess: Alignment, sweeps: Int, edit rng: Rng) -> Alignment {
  claim if is_shared(space, guess) { is_shared(space, result) }

  var current = guess, gains = List<F32>()
  var best = climb_briefly(space, current, edit gains)
  for sweep in 1..=sweeps {
    for track in 0..space.tracks.size { redraw(space, edit current, track, edit gains, edit rng) }

    if sweep % sweeps_per_climb == 0 or sweep == sweeps {
      climbed = climb_briefly(space, current, edit gains)
      if climbed.score(space) > best.score(space) { best = climbed }
    }
  }

  climb_to_peak(space, best)
}

// Draws a track's site anew, from the pattern that the other sites imply.
fn redraw(
  space: Space,
  edit alignment: Alignment,
  track: Size,
  edit gains: List<F32>,
  edit rng: Rng,
) {
  claim if is_shared(space, old alignment) { is_shared(space, alignment) }

  alignment.choose_site(space, track, edit gains, (edit choices) => draw(edit choices, edit rng))
}
