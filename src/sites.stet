// Where a site may lie, what a motif's sites hold, and how they're masked from the next search.

import ./alphabet { hidden }
import ./dataset { Dataset }

pub type Width = Int where it >= 1

// One copy of a motif, which is `sequences[sequence][start..end]`.
pub data Site { sequence: Size, start: Size, end: Size }

// Whether these positions are all inside the sequence, and none of them is hidden.
pub spec fn is_open(codes: [u8], start: Int, end: Int) -> Bool {
  0 <= start < end <= codes.size and every at in start..end { codes[at] != hidden }
}

pub spec fn is_open_site(dataset: Dataset, site: Site) -> Bool {
  site.sequence < dataset.sequences.size
    and is_open(dataset.sequences[site.sequence], site.start, site.end)
}

pub spec fn Site.covers(self, sequence: Int, at: Int) -> Bool {
  @sequence == sequence and @start <= at < @end
}

// Returns each position where a site could start, in order.
pub fn open_starts(codes: [u8], width: Width) -> List<Size> {
  claim every start in result { is_open(codes, start, start + width) }

  var starts = List<Size>(), first_open: Size = 0
  for at, code in codes {
    invariant first_open <= at and every before in first_open..at { codes[before] != hidden }
    invariant every start in starts { is_open(codes, start, start + width) }

    if code == hidden { first_open = at + 1 }
    if at + 1 - first_open >= width { starts.push(at + 1 - width) }
  }

  starts
}

// Returns how many of the sites have each symbol in one of their columns.
pub fn count_column(dataset: Dataset, sites: [Site], column: Int) -> List<Int> {
  claim result.size == dataset.symbol_count and result.sum() == sites.size
  claim every symbol, count in result {
    count == sites.count(site => has_symbol(dataset, site, column, symbol))
  }

  var counts = List.filled(dataset.symbol_count, 0)
  for done, site in sites {
    invariant counts.size == dataset.symbol_count and counts.sum() == done
    invariant every symbol, count in counts {
      count == sites[..done].count(counted => has_symbol(dataset, counted, column, symbol))
    }

    counts[dataset.sequences[site.sequence][site.start + column]] += 1
  }

  counts
}

pub spec fn has_symbol(dataset: Dataset, site: Site, column: Int, symbol: Int) -> Bool {
  dataset.sequences.get(site.sequence) is some(codes)
    and codes.get(site.start + column) is some(code)
    and code == symbol
}

// Hides the sites' positions, and no others.
pub fn mask(edit dataset: Dataset, sites: [Site]) {
  for site in sites {
    dataset.sequences[site.sequence][site.start..site.end].fill(hidden)
  }
}
