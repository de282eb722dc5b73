// Where a site may lie, and what a motif's sites hold.

import ./alphabet { hidden }
import ./dataset { Dataset }

pub type Width = Int where it >= 1

pub type Strand = forward | reverse

pub fn Strand.other(self) -> Strand {
  if self is :forward { :reverse } else { :forward }
}

// One place where a motif lies, which is `sequences[sequence][start..end]`, or on the reverse
// strand, the reverse complement of that.
pub data Site { sequence: Size, start: Size, end: Size, strand: Strand = :forward }

// Whether these positions are all inside the sequence, and none of them is hidden.
pub spec fn is_open(codes: [u8], start: Int, end: Int) -> Bool {
  0 <= start < end <= codes.size and every at in start..end { codes[at] != hidden }
}

pub spec fn is_open_site(dataset: Dataset, site: Site) -> Bool {
  site.sequence < dataset.sequences.size
    and is_open(dataset.sequences[site.sequence], site.start, site.end)
}

// Whether a site would fit somewhere in this sequence.
pub spec fn has_window(codes: [u8], width: Int) -> Bool {
  any start in 0..codes.size { is_open(codes, start, start + width) }
}

// Whether the sites are in the order of their sequences, with at most one in each.
pub spec fn one_per_sequence(sites: [Site]) -> Bool {
  every later in 0..sites.size {
    every earlier in 0..later { sites[earlier].sequence < sites[later].sequence }
  }
}

// Returns each position where a site could start, in order.
pub fn open_starts(codes: [u8], width: Width) -> List<Size> {
  claim every start in result { is_open(codes, start, start + width) }
  claim every start in 0..codes.size {
    if is_open(codes, start, start + width) { result.has(start) }
  }

  var starts = List<Size>(), first_open: Size = 0
  for at, code in codes {
    invariant first_open <= at and every before in first_open..at { codes[before] != hidden }
    invariant first_open == 0 or codes[first_open - 1] == hidden

    if code == hidden { first_open = at + 1 }
    if at + 1 - first_open >= width { starts.push(at + 1 - width) }
  }

  starts
}

// Returns a site's codes, as read on its strand.
pub fn word_at(dataset: Dataset, site: Site) -> List<u8> {
  claim result.size == site.end - site.start
  claim every column, code in result { code_in(dataset, site, column) == code }

  List.filled_by(site.end - site.start, column => code_at(dataset, site, column))
}

pub fn code_at(dataset: Dataset, site: Site, column: Int) -> u8 {
  claim code_in(dataset, site, column) == result

  codes = dataset.sequences[site.sequence]
  if site.strand is :forward { return codes[site.start + column] }
  partners = dataset.partners else panic("only a search of both strands finds a reverse site")
  partners.of(codes[site.end - 1 - column])
}

// Returns how many of the sites have each symbol in one of their columns.
pub fn count_column(dataset: Dataset, sites: [Site], column: Int) -> List<Int> {
  claim result.sum() == sites.size and is_column_count(result, dataset, sites, column)

  var counts = List.filled(dataset.symbol_count, 0)
  for site in sites { counts[code_at(dataset, site, column)] += 1 }
  counts
}

// Returns the symbol that a column has most of, or the first of those if several tie.
pub fn commonest(counts: [Int]) -> Size {
  counts.find_max_by(count => count) else panic("an alphabet has a symbol")
}

pub spec fn is_first_commonest(column: [Int], symbol: Int) -> Bool {
  column.get(symbol) is some(most) and every other, count in column {
    if other < symbol { count < most } else { count <= most }
  }
}

pub spec fn is_column_count(counts: [Int], dataset: Dataset, sites: [Site], column: Int) -> Bool {
  counts.size == dataset.symbol_count and every symbol, count in counts {
    count == sites.count(site => has_symbol(dataset, site, column, symbol))
  }
}

spec fn has_symbol(dataset: Dataset, site: Site, column: Int, symbol: Int) -> Bool {
  code_in(dataset, site, column) is some(code) and code == symbol
}

pub spec fn code_in(dataset: Dataset, site: Site, column: Int) -> u8? {
  codes = try dataset.sequences.get(site.sequence)
  match site.strand {
    :forward => codes.get(site.start + column)
    :reverse => (try dataset.partners).facing(try codes.get(site.end - 1 - column))
  }
}

// Whether one of the sites includes this position.
pub spec fn cover(sites: [Site], sequence: Int, at: Int) -> Bool {
  any site in sites { site.sequence == sequence and site.start <= at < site.end }
}
