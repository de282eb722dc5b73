// Raises an alignment's score by making the best move each time, with nothing left to chance.

import ./alignment { Alignment, can_be_shared, is_shared, min_sites }
import ./scan { find_largest }
import ./slide { best_slide }
import ./space { Space }

// In a large set of noise, a climb can creep upward for hundreds of steps. So the sampler's climbs
// get only this many, and just the best of them is taken on to its peak.
const brief_steps = 5

// A climb ignores a gain below this, which may only be rounding.
pub const least_gain = 1e-6

// Climbs until no move helps. A start with too few sites gains some on the first step.
pub fn climb_to_peak(space: Space, take start: Alignment) -> Alignment {
  claim if can_be_shared(space, start) { is_shared(space, result) }

  var alignment = start, gains = List<F32>()
  while improve(space, edit alignment, edit gains) {}
  alignment
}

// Climbs a few steps, and so may stop short of the peak. That's enough to drop or move the poor
// sites that a sample always has.
pub fn climb_briefly(space: Space, take start: Alignment, edit gains: List<F32>) -> Alignment {
  claim if is_shared(space, start) { is_shared(space, result) }

  var alignment = start
  for _ in 0..brief_steps {
    if not improve(space, edit alignment, edit gains) { break }
  }

  alignment
}

// Makes the best move for each track, or if that's no help, for all of them together. Returns
// whether the score rose.
pub fn improve(space: Space, edit alignment: Alignment, edit gains: List<F32>) -> Bool {
  claim if can_be_shared(space, old alignment) { is_shared(space, alignment) }

  to_beat = alignment.score(space) + least_gain
  for track in 0..space.tracks.size {
    // Until there are enough sites, each track has to take one.
    invariant if can_be_shared(space, old alignment) {
      alignment.site_count >= min_sites
        or every earlier in 0..track { alignment.windows[earlier] is not none }
    }

    alignment.choose_site(space, track, edit gains, (edit choices) => find_largest(choices))
  }

  if alignment.score(space) > to_beat { return true }
  alignment = best_slide(space, alignment)
  alignment.score(space) > to_beat
}
