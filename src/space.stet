// The windows that a search chooses among, and all that can be worked out before it starts.

import ./background { Background, Model, fit }
import ./dataset { Stretch, stretches }
import ./layout { Layout }
import ./sites { Width, has_window, is_open, open_starts }

// A sequence's row, if it has room for a site. Its windows are numbered by their positions in
// `starts`.
pub data Track {
  sequence: Size,
  codes: List<u8>,
  starts: List<Size>,
  // The stretches that hold those windows.
  stretches: List<Stretch>,
  // For each window, the part of its log odds that doesn't depend on the pattern.
  base_odds: List<F32>,
}

pub data Space {
  width: Width,
  symbol_count: Size,
  tracks: List<Track>,
  model: Model,
  // The Dirichlet prior of a column, as a made-up count for each symbol.
  pseudocounts: List<F64>,
  // ln(count + pseudocount), by symbol and then by count.
  count_logs: List<List<F32>>,
}

pub fn Space.new(layout: Layout, width: Width, background: Background) -> Space {
  claim result.width == width and are_tracks_of(layout, width, result.tracks)
  claim result.tracks.size == layout.rows.count(codes => has_window(codes, width))

  model = fit(layout, background)
  var tracks = List<Track>()
  for sequence, codes in layout.rows {
    invariant every earlier in tracks { earlier.sequence < sequence }

    track = Track(sequence, codes, width, model)
    if not track.starts.is_empty() { tracks.push(track) }
  }

  // This is 2 for DNA and about 4.5 for proteins, whose columns take more sites to learn.
  prior_weight = F64(layout.symbol_count).sqrt()
  pseudocounts = model.frequencies.map(frequency => prior_weight * frequency)
  count_logs = pseudocounts.map(pseudocount => {
    List.filled_by(tracks.size + 1, count => F32((F64(count) + pseudocount).ln()))
  })

  Space { width, symbol_count: layout.symbol_count, tracks, model, pseudocounts, count_logs }
}

// Whether the tracks are different rows of the layout, in order, and their windows are open.
pub spec fn are_tracks_of(layout: Layout, width: Int, tracks: [Track]) -> Bool {
  every index, track in tracks {
    track.sequence < layout.rows.size
      and (every earlier in 0..index { tracks[earlier].sequence < track.sequence })
      and every start in track.starts { is_open(layout.rows[track.sequence], start, start + width) }
  }
}

fn Track.new(sequence: Size, codes: [u8], width: Width, model: Model) -> Track {
  claim result.sequence == sequence
  claim result.starts.is_empty() == not has_window(codes, width)
  claim every start in result.starts { is_open(codes, start, start + width) }

  starts = open_starts(codes, width)
  Track {
    sequence,
    codes,
    stretches: stretches(codes).filter(stretch => stretch.end - stretch.start >= width),
    base_odds: starts.map(
      start => F32(base_odds(model, sequence, codes[start..start + width], starts.size))
    ),
    starts,
  }
}

// A site counts for more if its sequence's background seldom spells its word, and for less if it
// was picked from among many windows.
pub fn base_odds(model: Model, sequence: Size, word: [u8], window_count: Size) -> F64 {
  -model.log_probability(sequence, word) - F64(window_count).ln()
}

pub fn Space.word(self, track: Size, window: Size) -> [u8] {
  start = @tracks[track].starts[window]
  @tracks[track].codes[start..start + @width]
}

// Returns the `size` codes in the middle of the window that begins at `start`.
pub fn Space.middle(self, track: Track, start: Size, size: Size) -> [u8] {
  first = start + (@width - size) / 2
  track.codes[first..first + size]
}
