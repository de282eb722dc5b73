// The places that a search starts from, and how it gets from each to a peak.

import random { Rng }
import ./alignment { Alignment, is_shared, min_sites }
import ./climb { climb_to_peak }
import ./enrichment { enriched_words }
import ./guess
import ./sampler { sample }
import ./slide { best_slide }
import ./space { Space }

// The first two kinds are the caller's restarts, which are sampled. The others are only climbed.
pub type Start =
  // Every sequence has a site, where it's most like this enriched word.
  | around(List<u8>)
  // Every sequence has a site anywhere, since a faint motif may not repeat any word exactly.
  | at_random
  // Just the sequences that hold this enriched word have a site. The sampler sheds wrong sites
  // slowly, so if few sequences have the motif, the others' sites drown it in a restart.
  | only_at(List<u8>)
  // In noise, all the other kinds can stick at hundreds of occurrences of a short word, though two
  // sites score far better. Masking so many would leave data that's poorer in that word than its
  // shuffles are.
  | no_sites

// Up to half of the restarts, rounded up, are around a word. The order is part of a seed's answer,
// since a start's position picks its random numbers and breaks ties.
pub fn list_starts(space: Space, restarts: Int) -> List<Start> {
  words = enriched_words(space, restarts.ceil_div(2))
  words.map(word => Start.around(word))
    + List.filled(restarts - words.size, Start.at_random)
    + words.map(word => Start.only_at(word))
    + [Start.no_sites]
}

pub fn peak_from(space: Space, start: Start, sweeps: Int, edit rng: Rng) -> Alignment {
  claim if space.tracks.size >= min_sites { is_shared(space, result) }

  match start {
    :around(word) => sample(space, guess.around(space, word), sweeps, edit rng)
    :at_random => sample(space, guess.at_random(space, edit rng), sweeps, edit rng)
    // If the word is one part of a motif, a climb could drop its sites before they'd slid to the
    // rest. So they slide first.
    :only_at(word) => climb_to_peak(space, best_slide(space, guess.only_at(space, word)))
    :no_sites => climb_to_peak(space, Alignment(space))
  }
}
