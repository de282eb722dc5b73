// One whole search for a motif.

import parallel
import random
import ./alignment { Alignment, is_shared, min_sites }
import ./background { fit }
import ./climb { climb_to_peak }
import ./dataset { Dataset }
import ./families { unblended }
import ./guess
import ./options { Options, background_for }
import ./sampler { sample }
import ./sites { Site, has_window, is_open_site, one_per_sequence }
import ./slide { best_slide }
import ./space { Space, are_tracks_of }
import ./strands { end_to_end, first_way_round, folded, windows_survive_joining }

// The score is in bits.
pub data Find { sites: List<Site>, score: F64 }

// Runs the sampler from several guesses, and keeps the best result, or if that's a blend, one of
// its families. Returns none if fewer than two sequences have room for a site.
pub fn search(dataset: Dataset, options: Options, seed: u64) -> Find? {
  claim (result is not none) == is_searchable(dataset, options.width)
  claim if result is some(find) { are_sites_in(dataset, options.width, find.sites) }
  claim if result is some(find) { find.sites.size >= min_sites }
  claim before fit(_, background) { background == background_for(options) }

  partners = dataset.partners else return search_forward(dataset, options, seed)
  joined = end_to_end(dataset, partners)
  proof windows_survive_joining(joined, dataset, partners, options.width)
  find = try search_forward(joined, options, seed)
  sites = find.sites.map(site => folded(site, dataset))
  Find { ..find, sites: first_way_round(sites, dataset, options.width) }
}

fn search_forward(dataset: Dataset, options: Options, seed: u64) -> Find? {
  claim (result is not none) == is_searchable(dataset, options.width)
  claim if result is some(find) { are_sites_in(dataset, options.width, find.sites) }
  claim if result is some(find) { find.sites.size >= min_sites }

  space = Space(dataset, options.width, background_for(options))
  if space.tracks.size < min_sites { return none }

  best = unblended(space, best_alignment(space, options, seed))
  Find { sites: sites_of(dataset, space, best.windows), score: best.score(space) / F64(2).ln() }
}

fn best_alignment(space: Space, options: Options, seed: u64) -> Alignment {
  claim if space.tracks.size >= min_sites { is_shared(space, result) }

  // The other guesses are random, since a faint motif may not repeat any word exactly.
  words = guess.enriched_words(space, options.restarts.ceil_div(2))
  sampled = parallel.filled_by(options.restarts, restart => {
    var rng = random.stream(seed, restart)
    start = match words.get(restart) {
      some(word) => guess.around(space, word)
      none => guess.at_random(space, edit rng)
    }

    sample(space, start, options.sweeps, edit rng)
  })

  var results = sampled + parallel.map(words, word => climb_from_copies(space, word))

  // In noise, all of those can stick at hundreds of copies of a short word, though two sites score
  // far better. Masking so many would leave data that's poorer in that word than its shuffles are.
  results.push(climb_to_peak(space, Alignment(space)))
  results.max_by(alignment => alignment.score(space)) else panic("there's at least one restart")
}

// The sampler starts with a site in every sequence, and sheds the wrong ones slowly. If few
// sequences have the motif, those drown it, so this starts from just the copies of a word.
fn climb_from_copies(space: Space, word: [u8]) -> Alignment {
  claim if space.tracks.size >= min_sites { is_shared(space, result) }

  // If the word is one part of a motif, a climb could drop its copies before they'd slid to the
  // rest.
  climb_to_peak(space, best_slide(space, guess.only_at(space, word)))
}

pub spec fn is_searchable(dataset: Dataset, width: Int) -> Bool {
  dataset.sequences.count(codes => has_window(codes, width)) >= min_sites
}

pub spec fn are_sites_in(dataset: Dataset, width: Int, sites: [Site]) -> Bool {
  one_per_sequence(sites) and every site in sites {
    is_open_site(dataset, site)
      and site.end == site.start + width
      and (site.strand is :forward or dataset.partners is not none)
  }
}

// The dataset is only here for the claim.
fn sites_of(dataset: Dataset, space: Space, windows: [Size?]) -> List<Site> {
  proved require are_tracks_of(dataset, space.width, space.tracks)
  proved require windows.size == space.tracks.size
  claim are_sites_in(dataset, space.width, result)
  claim result.size == windows.count(window => window is not none)

  var sites = List<Site>()
  for index, track in space.tracks {
    invariant every site in sites {
      index > 0 and site.sequence <= space.tracks[index - 1].sequence
    }

    window = windows[index] else continue
    start = track.starts[window]
    sites.push(Site { sequence: track.sequence, start, end: start + space.width })
  }

  sites
}
