import random
import ./alphabet { hidden }
import ./background { Background }
import ./dataset { Dataset }
import ./examples { dna_space }
import ./layout { Layout }

test "a score that was worked out by hand" {
  // Each symbol is a quarter of the data, so its pseudocount is 1/2. NN has no windows.
  space = dna_space(["ACG", "NN", "TTGAC"], 2, :letters)
  var alignment = Alignment(space)
  expect alignment.score(space) == 0.0

  // One site is no likelier than background. It's in 1 of 2 sequences, and 1 of 2 windows.
  alignment.set(space, 0, 0)
  expect alignment.score(space).exp().is_near(1.0 / 4.0, 1e-9)

  // A second AC has a chance of 1.5 / 3 in each column, against 1/4. There are 2 * 4 placements.
  alignment.set(space, 1, 3)
  expect alignment.score(space).exp().is_near(2.0 * 2.0 / 8.0, 1e-9)
}

// This is what makes a redraw a Gibbs step for the score.
test "a window's gain is what a site there adds to the score" (seed: u32) {
  var rng = random.new(seed)
  symbol_count = each(2, 4, 20)
  sequences = List.filled_by(5, _ => List.filled_by(rng.below(20), _ => {
    if rng.chance(0.1) { hidden } else { u8(rng.below(symbol_count)) }
  }))

  space =
    Space(Layout(Dataset { symbol_count, sequences }), rng.between(1, 5), each(Background.all))
  var alignment = Alignment(space), gains = List<F32>()
  for step in 0..2 * space.tracks.size {
    track = step % space.tracks.size
    alignment.set(space, track, none)
    without = alignment.score(space)
    alignment.score_windows(space, track, edit gains)
    expect gains.size == space.tracks[track].starts.size
    for window, gain in gains {
      alignment.set(space, track, window)
      expect (alignment.score(space) - without - gain).abs() < 1e-4
    }

    alignment.set(space, track, if rng.chance(0.3) { none } else { rng.below(gains.size) })
    expect alignment.site_count == alignment.windows.count(window => window is not none)
  }
}
