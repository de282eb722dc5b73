// Moves between the two strands of a sequence.

import ./alphabet { Partners, hidden }
import ./dataset { Dataset }
import ./sites { Site, Width, commonest, count_column }

// Turns round each sequence that comes after its reverse complement. So if both strands are
// searched, the result is the same whichever of them the caller wrote.
pub fn standardized(written: Dataset) -> Dataset {
  partners = written.partners else return written
  sequences = written.sequences.map(codes => {
    if is_backwards(codes, partners) { partners.reverse_complement(codes) } else { codes }
  })

  Dataset { ..written, sequences }
}

fn is_backwards(codes: [u8], partners: Partners) -> Bool {
  partners.reverse_complement(codes) < codes
}

// Takes a site that was found in `standardized(written)` back to what the caller wrote. One that
// reads the same on both strands is forward.
pub fn as_written(site: Site, written: Dataset) -> Site {
  partners = written.partners else return site
  codes = written.sequences[site.sequence]
  placed = if is_backwards(codes, partners) { mirrored(site, codes.size) } else { site }
  word = codes[placed.start..placed.end]
  if partners.reverse_complement(word) == word {
    Site { ..placed, strand: :forward }
  } else {
    placed
  }
}

// Follows each sequence with a hidden position and then its reverse complement. One site in that is
// one site on either strand, so the sampler needn't know about strands.
pub fn end_to_end(dataset: Dataset, partners: Partners) -> Dataset {
  joined = dataset.sequences.map(codes => codes + [hidden] + partners.reverse_complement(codes))
  Dataset { ..dataset, sequences: joined }
}

// Takes a site that was found in `end_to_end(dataset)` back to the dataset.
pub fn folded(site: Site, dataset: Dataset) -> Site {
  size = dataset.sequences[site.sequence].size
  if site.end <= size { site } else { mirrored(site, 2 * size + 1) }
}

// Swaps every site's strand, if that makes the consensus come earlier in the alphabet's order.
// Where a column has a tie, one consensus isn't the other's reverse complement, so both are
// counted.
pub fn first_way_round(sites: [Site], dataset: Dataset, width: Width) -> List<Site> {
  swapped = sites.map(site => Site { ..site, strand: site.strand.other() })
  if consensus(swapped, dataset, width) < consensus(sites, dataset, width) {
    swapped
  } else {
    sites
  }
}

fn consensus(sites: [Site], dataset: Dataset, width: Width) -> List<Size> {
  List.filled_by(width, column => commonest(count_column(dataset, sites, column)))
}

// Returns where a site is once its sequence, which has this size, is turned round.
fn mirrored(site: Site, size: Size) -> Site {
  Site { ..site, start: size - site.end, end: size - site.start, strand: site.strand.other() }
}
