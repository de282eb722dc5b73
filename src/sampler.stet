// The Gibbs sampler, which looks for the alignment with the highest score.

import random { Rng }
import ./alignment { Alignment }
import ./alphabet { hidden }
import ./scan { draw, find_largest }
import ./space { Space }

// One site isn't a shared pattern.
pub const min_sites = 2

// Whether an alignment is of this space's tracks, and has enough sites. Every move keeps this true.
pub spec fn is_shared(space: Space, alignment: Alignment) -> Bool {
  alignment.windows.size == space.tracks.size and alignment.site_count >= min_sites
}

// Whether an alignment is of this space's tracks, and there are enough of them to share a motif.
spec fn can_be_shared(space: Space, alignment: Alignment) -> Bool {
  alignment.windows.size == space.tracks.size and space.tracks.size >= min_sites
}

// How often the sampler stops to see which peak it's near.
const sweeps_per_climb = 10

// In a large set of noise, a climb can creep upward for hundreds of steps. So each gets only this
// many, and just the best one is taken on to its peak.
const steps_per_climb = 5

// A climb ignores a gain below this, which may only be rounding.
const least_gain = 1e-6

// Runs the sampler from a guess, and returns the best alignment that it came near.
pub fn sample(space: Space, take guess: Alignment, sweeps: Int, edit rng: Rng) -> Alignment {
  claim if is_shared(space, guess) { is_shared(space, result) }

  var current = guess, gains = List<F32>()
  var best = climb(space, current, edit gains)
  for sweep in 1..=sweeps {
    for track in 0..space.tracks.size { redraw(space, edit current, track, edit gains, edit rng) }

    if sweep % sweeps_per_climb == 0 or sweep == sweeps {
      climbed = climb(space, current, edit gains)
      if climbed.score(space) > best.score(space) { best = climbed }
    }
  }

  climb_to_peak(space, best)
}

// Climbs until no move helps. A start with too few sites gains some on the first step.
pub fn climb_to_peak(space: Space, take start: Alignment) -> Alignment {
  claim if can_be_shared(space, start) { is_shared(space, result) }

  var alignment = start, gains = List<F32>()
  while improve(space, edit alignment, edit gains) {}
  alignment
}

// Draws a track's site anew, from the pattern that the other sites imply.
fn redraw(
  space: Space,
  edit alignment: Alignment,
  track: Size,
  edit gains: List<F32>,
  edit rng: Rng,
) {
  claim if is_shared(space, old alignment) { is_shared(space, alignment) }

  choose_site(
    space,
    edit alignment,
    track,
    edit gains,
    (edit choices) => draw(edit choices, edit rng),
  )
}

// Sets a track aside, and has `pick` choose among its windows by their gains. Having no site is one
// more choice, unless that would leave too few. `gains` is scratch space.
fn choose_site(
  space: Space,
  edit alignment: Alignment,
  track: Size,
  edit gains: List<F32>,
  pick: fn(edit [F32]) -> Size,
) {
  alignment.set(space, track, none)
  alignment.score_windows(space, track, edit gains)
  window_count = gains.size
  if alignment.site_count >= min_sites { gains.push(0.0) }
  choice = pick(edit gains)
  if choice < window_count { alignment.set(space, track, choice) }
}

// A sample always has some poor sites, which this drops or moves.
fn climb(space: Space, take start: Alignment, edit gains: List<F32>) -> Alignment {
  claim if is_shared(space, start) { is_shared(space, result) }

  var alignment = start
  for _ in 0..steps_per_climb {
    if not improve(space, edit alignment, edit gains) { break }
  }

  alignment
}

// Makes the best move for each track, or if that's no help, for all of them together. Returns
// whether the score rose.
fn improve(space: Space, edit alignment: Alignment, edit gains: List<F32>) -> Bool {
  claim if can_be_shared(space, old alignment) { is_shared(space, alignment) }

  to_beat = alignment.score(space) + least_gain
  for track in 0..space.tracks.size {
    // Until there are enough sites, each track has to take one.
    invariant if can_be_shared(space, old alignment) {
      alignment.site_count >= min_sites
        or every earlier in 0..track { alignment.windows[earlier] is not none }
    }

    choose_site(space, edit alignment, track, edit gains, (edit choices) => find_largest(choices))
  }

  if alignment.score(space) > to_beat { return true }
  alignment = best_shift(space, alignment)
  alignment.score(space) > to_beat
}

// The sites can settle on a motif's edge, all off by the same amount, and no move of a single site
// can mend that. So this tries sliding them all, both a little and to where they agree most.
pub fn best_shift(space: Space, alignment: Alignment) -> Alignment {
  claim if is_shared(space, alignment) { is_shared(space, result) }

  var best = copy alignment, best_score = alignment.score(space)
  for offset in [-1, 1, -2, 2, most_agreeing_offset(space, alignment)] {
    moved = shifted(space, alignment, offset)
    score = moved.score(space)
    if moved.site_count >= min_sites and score > best_score { (best, best_score) = (moved, score) }
  }

  best
}

// Sites that cover one part of a motif can be nearly a width from covering the other too, and gain
// nothing on the way there. Scoring every slide would take the square of the width, so this weighs
// each column that a slide could bring in just once.
fn most_agreeing_offset(space: Space, alignment: Alignment) -> Int {
  reach = space.width - 1
  var columns = List.filled(space.width + 2 * reach, List.filled(space.pseudocounts.size, 0))
  for index, track in space.tracks {
    window = alignment.windows[index] else continue
    first = track.starts[window] - reach
    for at in max(first, 0)..min(first + columns.size, track.codes.size) {
      if track.codes[at] != hidden { columns[at - first][track.codes[at]] += 1 }
    }
  }

  agreements = columns.map(counts => agreement(counts, space.model.frequencies))
  totals = List.filled_by(2 * reach + 1, first => agreements[first..first + space.width].sum())
  (totals.find_max_by(total => total) else panic("there's at least one offset")) - reach
}

// The log of how much likelier a column is by its own frequencies than by these.
fn agreement(counts: [Int], frequencies: [F64]) -> F64 {
  size = F64(counts.sum())
  var total = 0.0
  for symbol, count in counts {
    if count > 0 {
      total += F64(count) * (F64(count) / (size * frequencies[symbol])).ln()
    }
  }

  total
}

// A site is dropped if it would leave its sequence or meet a hidden position.
fn shifted(space: Space, alignment: Alignment, offset: Int) -> Alignment {
  claim result.windows.size == space.tracks.size

  var moved = Alignment(space)
  for track, choice in alignment.windows {
    window = choice else continue
    starts = space.tracks[track].starts
    if starts.get(window + offset) == starts[window] + offset {
      moved.set(space, track, window + offset)
    }
  }

  moved
}
