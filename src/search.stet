// One whole search for a motif.

import parallel
import random
import ./alignment { Alignment, is_shared, min_sites }
import ./background { fit }
import ./dataset { Dataset }
import ./families { unblended }
import ./layout { Layout, folded, windows_survive_layout }
import ./options { Options, background_for }
import ./sites { Site, has_window, is_open, is_open_site, one_per_sequence }
import ./space { Space, are_tracks_of }
import ./start { list_starts, peak_from }
import ./strands { first_way_round }

// The score is in bits.
pub data Find { sites: List<Site>, score: F64 }

// Goes to a peak from each of several starts, which src/start.stet lists. Keeps the best peak, or
// if that's a blend, one of its families. Returns none if fewer than two sequences have room for a
// site.
pub fn search(dataset: Dataset, options: Options, seed: u64) -> Find? {
  claim (result is not none) == is_searchable(dataset, options.width)
  claim if result is some(find) { are_sites_in(dataset, options.width, find.sites) }
  claim if result is some(find) { find.sites.size >= min_sites }
  claim before fit(_, background) { background == background_for(options) }

  layout = Layout(dataset)
  proof windows_survive_layout(layout, dataset, options.width)
  find = try search_rows(layout, options, seed)
  if dataset.partners is none { return find }
  sites = find.sites.map(site => folded(site, dataset))
  Find { ..find, sites: first_way_round(sites, dataset, options.width) }
}

// The sites that this returns are counted along the layout's rows.
fn search_rows(layout: Layout, options: Options, seed: u64) -> Find? {
  claim (result is not none)
    == (layout.rows.count(row => has_window(row, options.width)) >= min_sites)
  claim if result is some(find) { are_windows_of(layout, options.width, find.sites) }
  claim if result is some(find) { find.sites.size >= min_sites }

  space = Space(layout, options.width, background_for(options))
  if space.tracks.size < min_sites { return none }

  best = unblended(space, best_alignment(space, options, seed))
  Find { sites: sites_of(layout, space, best.windows), score: best.score(space) / F64(2).ln() }
}

fn best_alignment(space: Space, options: Options, seed: u64) -> Alignment {
  claim if space.tracks.size >= min_sites { is_shared(space, result) }

  starts = list_starts(space, options.restarts)
  peaks = parallel.filled_by(starts.size, index => {
    var rng = random.stream(seed, index)
    peak_from(space, starts[index], options.sweeps, edit rng)
  })

  peaks.max_by(peak => peak.score(space)) else panic("there's at least one start")
}

// The layout is only here for the claim.
fn sites_of(layout: Layout, space: Space, windows: [Size?]) -> List<Site> {
  proved require are_tracks_of(layout, space.width, space.tracks)
  proved require windows.size == space.tracks.size
  claim are_windows_of(layout, space.width, result)
  claim result.size == windows.count(window => window is not none)

  var sites = List<Site>()
  for index, track in space.tracks {
    invariant every site in sites {
      index > 0 and site.sequence <= space.tracks[index - 1].sequence
    }

    window = windows[index] else continue
    start = track.starts[window]
    sites.push(Site { sequence: track.sequence, start, end: start + space.width })
  }

  sites
}

// The claims above are written in terms of these definitions.

pub spec fn is_searchable(dataset: Dataset, width: Int) -> Bool {
  dataset.sequences.count(codes => has_window(codes, width)) >= min_sites
}

pub spec fn are_sites_in(dataset: Dataset, width: Int, sites: [Site]) -> Bool {
  one_per_sequence(sites) and every site in sites {
    is_open_site(dataset, site)
      and site.end == site.start + width
      and (site.strand is :forward or dataset.partners is not none)
  }
}

spec fn are_windows_of(layout: Layout, width: Int, sites: [Site]) -> Bool {
  one_per_sequence(sites) and every site in sites {
    site.sequence < layout.rows.size
      and is_open(layout.rows[site.sequence], site.start, site.end)
      and site.end == site.start + width
      and site.strand is :forward
  }
}
