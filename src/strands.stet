// Moves between the two strands of a sequence.

import ./alphabet { Partners }
import ./dataset { Dataset }
import ./sites { Site, Width, commonest, count_column }

// Turns round each sequence that comes after its reverse complement. So if both strands are
// searched, the result is the same whichever of them the caller wrote.
pub fn standardized(written: Dataset) -> Dataset {
  claim is_standard_for(result, written)

  partners = written.partners else return written
  sequences = written.sequences.map(codes => {
    if is_backwards(codes, partners) { partners.reverse_complement(codes) } else { codes }
  })

  Dataset { ..written, sequences }
}

fn is_backwards(codes: [u8], partners: Partners) -> Bool {
  partners.reverse_complement(codes) < codes
}

// Takes a site that was found in `standardized(written)` back to what the caller wrote. One that
// reads the same on both strands is forward.
pub fn as_written(site: Site, written: Dataset) -> Site {
  claim is_report_of(result, site, written)

  partners = written.partners else return site
  codes = written.sequences[site.sequence]
  placed = if is_backwards(codes, partners) { mirrored(site, codes.size) } else { site }
  word = codes[placed.start..placed.end]
  if partners.reverse_complement(word) == word {
    Site { ..placed, strand: :forward }
  } else {
    placed
  }
}

// Swaps every site's strand, if that makes the consensus come earlier in the alphabet's order.
// Where a column has a tie, one consensus isn't the other's reverse complement, so both are
// counted.
pub fn first_way_round(sites: [Site], dataset: Dataset, width: Width) -> List<Site> {
  claim result.size == sites.size
  claim every index, site in result { site == Site { ..sites[index], strand: site.strand } }

  swapped = sites.map(site => Site { ..site, strand: site.strand.other() })
  if consensus(swapped, dataset, width) < consensus(sites, dataset, width) {
    swapped
  } else {
    sites
  }
}

fn consensus(sites: [Site], dataset: Dataset, width: Width) -> List<Size> {
  List.filled_by(width, column => commonest(count_column(dataset, sites, column)))
}

// Returns where a site is once its sequence, which has this size, is turned round.
pub fn mirrored(site: Site, size: Size) -> Site {
  Site { ..site, start: size - site.end, end: size - site.start, strand: site.strand.other() }
}

// The claims above are written in terms of these definitions.

pub spec fn is_turned(written: Dataset, sequence: Int) -> Bool {
  written.partners is some(partners)
    and written.sequences.get(sequence) is some(codes)
    and partners.opposite(codes) < codes
}

pub spec fn is_standard_for(standard: Dataset, written: Dataset) -> Bool {
  standard.symbol_count == written.symbol_count
    and standard.partners == written.partners
    and standard.sequences.size == written.sequences.size
    and every sequence, codes in written.sequences {
      if is_turned(written, sequence) and written.partners is some(partners) {
        standard.sequences[sequence] == partners.opposite(codes)
      } else {
        standard.sequences[sequence] == codes
      }
    }
}

// Whether `site` says where `found` lies in the written sequences, and on which strand.
pub spec fn is_report_of(site: Site, found: Site, written: Dataset) -> Bool {
  turned = is_turned(written, found.sequence)
  site.sequence == found.sequence
    and (if turned {
      is_mirror_of(site, found, written.sequences[found.sequence].size)
    } else {
      site.start == found.start and site.end == found.end
    })
    and (site.strand is :reverse)
      == ((found.strand is :reverse) != turned and not reads_the_same(written, site))
}

pub spec fn is_mirror_of(site: Site, other: Site, size: Int) -> Bool {
  site.start == size - other.end and site.end == size - other.start
}

// Whether a site has the same word on both strands.
pub spec fn reads_the_same(dataset: Dataset, site: Site) -> Bool {
  dataset.partners is some(partners)
    and dataset.sequences.get(site.sequence) is some(codes)
    and site.end <= codes.size
    and every at in site.start..site.end {
      codes[at] == partners.facing(codes[site.start + site.end - 1 - at])
    }
}
