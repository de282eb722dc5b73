// Finds every run of symbols that's close to a motif's consensus, so that it can be masked, and
// kept out of later motifs' shuffles.

import ./alphabet { Partners, hidden }
import ./dataset { Dataset, Stretch }
import ./sites {
  Site, code_at, code_in, commonest, cover, is_first_commonest, is_open, open_starts,
}

pub type Mismatches = Int where it >= 0

// Returns where each copy of the motif with these counts lies. Copies may overlap. A mask blocks
// both strands, so each is given once, as forward, whichever strand is close.
pub fn find_copies(dataset: Dataset, counts: [List<Int>], within: Mismatches) -> List<Site> {
  require counts.size >= 1
  claim every sequence, codes in dataset.sequences {
    every at in 0..codes.size {
      cover(result, sequence, at) == is_in_copy(codes, dataset.partners, counts, within, at)
    }
  }

  consensus = counts.map(column => commonest(column))
  var copies = List<Site>()
  for sequence, codes in dataset.sequences {
    invariant every run in copies { is_copy(run, dataset, counts, within) }
    invariant every earlier in 0..sequence {
      are_all_listed(copies, dataset, counts, within, earlier)
    }

    starts = open_starts(codes, consensus.size)
    for index, start in starts {
      invariant every earlier in 0..sequence {
        are_all_listed(copies, dataset, counts, within, earlier)
      }

      invariant every from in starts[..index] {
        if starts_copy(codes, dataset.partners, counts, within, from) {
          is_listed(copies, sequence, from)
        }
      }

      run = Site { sequence, start, end: start + consensus.size }
      proof distance_decides(dataset, run, consensus, counts, within)
      if fewest_mismatches(dataset, run, consensus) <= within { copies.push(run) }
    }
  }

  copies
}

fn fewest_mismatches(dataset: Dataset, run: Site, consensus: [Size]) -> Int {
  claim result == least_distance(dataset, run, consensus)

  forward = mismatches(dataset, run, consensus)
  if dataset.partners is none { return forward }
  min(forward, mismatches(dataset, Site { ..run, strand: :reverse }, consensus))
}

fn mismatches(dataset: Dataset, run: Site, consensus: [Size]) -> Int {
  claim result == distance(dataset, run, consensus)

  var count = 0
  for column, symbol in consensus {
    if code_at(dataset, run, column) != symbol { count += 1 }
  }

  count
}

// The motifs whose copies have all been masked, so that what's left of the real data has none.
pub type Banned { before_masking: Dataset, patterns: List<Pattern> }

data Pattern { counts: List<List<Int>>, within: Mismatches }

pub fn Banned.new(before_masking: Dataset) -> Banned { Banned { before_masking, patterns: [] } }

pub fn Banned.add(edit self, counts: [List<Int>], within: Mismatches) {
  @patterns.push(Pattern { counts, within })
}

// Whether a copy would reach into `part`, if this sequence's unmasked positions held these codes.
// The rest of a copy may lie under a mask, as it may in the real data.
pub fn Banned.has_copy_in(self, sequence: Size, codes: [u8], part: Stretch) -> Bool {
  @patterns.any(pattern => {
    reach = pattern.counts.size - 1
    first = max(part.start - reach, 0)
    var nearby = copy codes[first..min(part.end + reach, codes.size)]
    for at, edit code in nearby {
      if code == hidden { code = @before_masking.sequences[sequence][first + at] }
    }

    piece = Dataset {
      symbol_count: @before_masking.symbol_count,
      sequences: [nearby],
      partners: copy @before_masking.partners,
    }

    not find_copies(piece, pattern.counts, pattern.within).is_empty()
  })
}

// The claims above are written in terms of these definitions.

pub spec fn is_in_copy(
  codes: [u8],
  partners: Partners?,
  counts: [List<Int>],
  within: Int,
  at: Int,
) -> Bool {
  opaque
  any start in at + 1 - counts.size..at + 1 { starts_copy(codes, partners, counts, within, start) }
}

pub spec fn starts_copy(
  codes: [u8],
  partners: Partners?,
  counts: [List<Int>],
  within: Int,
  start: Int,
) -> Bool {
  end = start + counts.size
  columns = range_list(0, counts.size)
  is_open(codes, start, end)
    and (columns.count(column => not agrees(counts, column, codes.get(start + column))) <= within
      or (partners is some(paired)
        and columns.count(
          column => not agrees(
            counts,
            column,
            codes.get(end - 1 - column).map(code => paired.facing(code)),
          )
        ) <= within))
}

// Whether this is the consensus's symbol in that column.
spec fn agrees(counts: [List<Int>], column: Int, code: u8?) -> Bool {
  counts.get(column) is some(tally) and code is some(symbol) and is_first_commonest(tally, symbol)
}

spec fn is_copy(run: Site, dataset: Dataset, counts: [List<Int>], within: Int) -> Bool {
  run.end == run.start + counts.size
    and dataset.sequences.get(run.sequence) is some(codes)
    and starts_copy(codes, dataset.partners, counts, within, run.start)
}

// Whether each of this sequence's copies is among the runs.
spec fn are_all_listed(
  runs: [Site],
  dataset: Dataset,
  counts: [List<Int>],
  within: Int,
  sequence: Int,
) -> Bool {
  dataset.sequences.get(sequence) is some(codes) and every start in 0..codes.size {
    if starts_copy(codes, dataset.partners, counts, within, start) {
      is_listed(runs, sequence, start)
    }
  }
}

spec fn is_listed(runs: [Site], sequence: Int, start: Int) -> Bool {
  any run in runs { run.sequence == sequence and run.start == start }
}

spec fn is_consensus(consensus: [Size], counts: [List<Int>]) -> Bool {
  consensus.size == counts.size
    and every column, symbol in consensus { is_first_commonest(counts[column], symbol) }
}

spec fn least_distance(dataset: Dataset, run: Site, consensus: [Size]) -> Int {
  forward = distance(dataset, run, consensus)
  if dataset.partners is none { return forward }
  min(forward, distance(dataset, Site { ..run, strand: :reverse }, consensus))
}

spec fn distance(dataset: Dataset, run: Site, consensus: [Size]) -> Int {
  range_list(0, consensus.size).count(column => differs(dataset, run, consensus, column))
}

spec fn differs(dataset: Dataset, run: Site, consensus: [Size], column: Int) -> Bool {
  not (code_in(dataset, run, column) is some(code)
    and consensus.get(column) is some(symbol)
    and code == symbol)
}

proof fn distance_decides(
  dataset: Dataset,
  run: Site,
  consensus: [Size],
  counts: [List<Int>],
  within: Int,
) {
  require is_consensus(consensus, counts),
    run.strand is :forward,
    run.end == run.start + counts.size
  require run.sequence < dataset.sequences.size,
    is_open(dataset.sequences[run.sequence], run.start, run.end)
  claim (least_distance(dataset, run, consensus) <= within)
    == starts_copy(dataset.sequences[run.sequence], dataset.partners, counts, within, run.start)
}
