// Moves between the two strands of a sequence.

import ./alphabet { Partners, hidden }
import ./dataset { Dataset }
import ./sites { Site }

// Follows each sequence with a hidden position and then its reverse complement. One site in that is
// one site on either strand, so the sampler needn't know about strands.
pub fn end_to_end(dataset: Dataset, partners: Partners) -> Dataset {
  joined = dataset.sequences.map(codes => codes + [hidden] + partners.reverse_complement(codes))
  Dataset { ..dataset, sequences: joined }
}

// Takes a site that was found in `end_to_end(dataset)` back to the dataset.
pub fn folded(site: Site, dataset: Dataset) -> Site {
  size = dataset.sequences[site.sequence].size
  if site.end <= size { site } else { mirrored(site, 2 * size + 1) }
}

// Returns where a site is once its sequence, which has this size, is turned round.
fn mirrored(site: Site, size: Size) -> Site {
  Site { ..site, start: size - site.end, end: size - site.start, strand: site.strand.other() }
}
