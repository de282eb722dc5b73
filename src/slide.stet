// Moves all of an alignment's sites along by the same amount.

import ./alignment { Alignment, is_shared, min_sites }
import ./alphabet { hidden }
import ./space { Space }

// The sites can settle on a motif's edge, all off by the same amount, and no move of a single site
// can mend that. So this tries sliding them all, both a little and to where they agree most.
pub fn best_slide(space: Space, alignment: Alignment) -> Alignment {
  claim if is_shared(space, alignment) { is_shared(space, result) }

  var best = copy alignment, best_score = alignment.score(space)
  for offset in [-1, 1, -2, 2, most_agreeing_offset(space, alignment)] {
    moved = slid(space, alignment, offset)
    score = moved.score(space)
    if moved.site_count >= min_sites and score > best_score { (best, best_score) = (moved, score) }
  }

  best
}

// Sites that cover one part of a motif can be nearly a width from covering the other too, and gain
// nothing on the way there. Scoring every slide would take the square of the width, so this weighs
// each column that a slide could bring in just once.
fn most_agreeing_offset(space: Space, alignment: Alignment) -> Int {
  reach = space.width - 1
  var columns = List.filled(space.width + 2 * reach, List.filled(space.symbol_count, 0))
  for index, track in space.tracks {
    window = alignment.windows[index] else continue
    first = track.starts[window] - reach
    for at in max(first, 0)..min(first + columns.size, track.codes.size) {
      if track.codes[at] != hidden { columns[at - first][track.codes[at]] += 1 }
    }
  }

  agreements = columns.map(counts => agreement(counts, space.model.frequencies))
  totals = List.filled_by(2 * reach + 1, first => agreements[first..first + space.width].sum())
  (totals.find_max_by(total => total) else panic("there's at least one offset")) - reach
}

// The log of how much likelier a column is by its own frequencies than by these.
fn agreement(counts: [Int], frequencies: [F64]) -> F64 {
  size = F64(counts.sum())
  var total = 0.0
  for symbol, count in counts {
    if count > 0 {
      total += F64(count) * (F64(count) / (size * frequencies[symbol])).ln()
    }
  }

  total
}

// A site is dropped if it would leave its sequence or meet a hidden position.
fn slid(space: Space, alignment: Alignment, offset: Int) -> Alignment {
  claim result.windows.size == space.tracks.size

  var moved = Alignment(space)
  for track, choice in alignment.windows {
    window = choice else continue
    starts = space.tracks[track].starts
    if starts.get(window + offset) == starts[window] + offset {
      moved.set(space, track, window + offset)
    }
  }

  moved
}
