// What the motifs so far have masked from the next search, and from its shuffles.

import ./alphabet { hidden }
import ./copies { Mismatches, find_copies, has_copy }
import ./dataset { Dataset, Stretch }
import ./sites { Site, cover }

pub type Masking {
  // The sequences before anything was masked.
  pub readonly whole: read Dataset,
  // The same, with each masked position hidden.
  pub readonly remaining: Dataset,
  // The motifs whose copies have all been masked.
  patterns: List<Pattern>,
}

data Pattern { counts: List<List<Int>>, within: Mismatches }

// Starts with nothing masked.
pub fn Masking.new(whole: Dataset) -> Masking {
  Masking { whole, remaining: copy whole, patterns: [] }
}

pub fn Masking.add_sites(edit self, sites: [Site]) { mask(edit @remaining, sites) }

// Masks every copy of the motif with these counts, even one that overlaps what's masked already.
pub fn Masking.add_copies(edit self, counts: [List<Int>], within: Mismatches) {
  mask(edit @remaining, find_copies(@whole, counts, within))
  @patterns.push(Pattern { counts, within })
}

// Whether `codes`, a shuffle of what remains of this sequence, has a copy that would have been
// masked, and that reaches into `part`. The rest of the copy may lie under a mask, as it may in the
// real data.
pub fn Masking.has_copy_in(self, sequence: Size, codes: [u8], part: Stretch) -> Bool {
  require codes.size == @whole.sequences[sequence].size, part.end <= codes.size

  @patterns.any(pattern => {
    reach = pattern.counts.size - 1
    first = max(part.start - reach, 0)
    var nearby = copy codes[first..min(part.end + reach, codes.size)]
    for at, edit code in nearby {
      if code == hidden { code = @whole.sequences[sequence][first + at] }
    }

    has_copy(nearby, @whole.partners, pattern.counts, pattern.within)
  })
}

// Hides the sites' positions, and no others.
pub fn mask(edit dataset: Dataset, sites: [Site]) {
  claim only_hides(old dataset, dataset)
  claim are_masked(dataset, sites)
  claim every sequence, codes in dataset.sequences {
    every at, code in codes {
      cover(sites, sequence, at) or code == (old dataset).sequences[sequence][at]
    }
  }

  for site in sites {
    dataset.sequences[site.sequence][site.start..site.end].fill(hidden)
  }
}

// The claims above are written in terms of these definitions.

pub spec fn are_masked(dataset: Dataset, sites: [Site]) -> Bool {
  every site in sites {
    dataset.sequences.get(site.sequence) is some(codes)
      and site.end <= codes.size
      and every at in site.start..site.end { codes[at] == hidden }
  }
}

// Whether the only change is that some more positions are hidden.
pub spec fn only_hides(before: Dataset, after: Dataset) -> Bool {
  after.symbol_count == before.symbol_count
    and after.partners == before.partners
    and after.sequences.size == before.sequences.size
    and every sequence, codes in after.sequences {
      codes.size == before.sequences[sequence].size
        and every at, code in codes { code == hidden or code == before.sequences[sequence][at] }
    }
}
