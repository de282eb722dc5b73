// Finds every run of symbols that's close to a motif's consensus, so that it can be masked, and
// kept out of later motifs' shuffles.

import ./alphabet { Partners, hidden }
import ./dataset { Dataset }
import ./sites { Site, commonest, cover, is_first_commonest, is_open, open_starts }

pub type Mismatches = Int where it >= 0

// Returns where each copy of the motif with these counts lies. Copies may overlap. A mask blocks
// both strands, so each is given once, as forward, whichever strand is close.
pub fn find_copies(dataset: Dataset, counts: [List<Int>], within: Mismatches) -> List<Site> {
  require counts.size >= 1
  claim every sequence, codes in dataset.sequences {
    every at in 0..codes.size {
      cover(result, sequence, at) == is_in_copy(codes, dataset.partners, counts, within, at)
    }
  }

  consensus = consensus_of(counts)
  var copies = List<Site>()
  for sequence, codes in dataset.sequences {
    invariant every run in copies { is_copy(run, dataset, counts, within) }
    invariant every earlier in 0..sequence {
      are_all_listed(copies, dataset, counts, within, earlier)
    }

    starts = open_starts(codes, consensus.size)
    for index, start in starts {
      invariant every from in starts[..index] {
        if starts_copy(codes, dataset.partners, counts, within, from) {
          is_listed(copies, sequence, from)
        }
      }

      end = start + consensus.size
      proof distance_decides(codes, dataset.partners, start, consensus, counts, within)
      if fewest_mismatches(codes[start..end], dataset.partners, consensus) <= within {
        copies.push(Site { sequence, start, end })
      }
    }
  }

  copies
}

// Whether a copy lies anywhere in these codes.
pub fn has_copy(codes: [u8], partners: Partners?, counts: [List<Int>], within: Mismatches) -> Bool {
  require counts.size >= 1
  require if partners is some(paired) {
    every code in codes { code == hidden or code < paired.codes.size }
  }

  claim result == any start in 0..codes.size { starts_copy(codes, partners, counts, within, start) }

  consensus = consensus_of(counts)
  open_starts(codes, consensus.size).any(start => {
    proof distance_decides(codes, partners, start, consensus, counts, within)
    fewest_mismatches(codes[start..start + consensus.size], partners, consensus) <= within
  })
}

fn consensus_of(counts: [List<Int>]) -> List<Size> { counts.map(column => commonest(column)) }

// In how many columns a run differs from the consensus, on the strand where that's fewest.
fn fewest_mismatches(run: [u8], partners: Partners?, consensus: [Size]) -> Int {
  claim result == least_distance(run, partners, consensus)

  var forward = 0, backward = 0
  for column, symbol in consensus {
    if run[column] != symbol { forward += 1 }
  }

  paired = partners else return forward
  for column, symbol in consensus {
    if paired.of(run[run.size - 1 - column]) != symbol { backward += 1 }
  }

  min(forward, backward)
}

// The claims above are written in terms of these definitions.

pub spec fn is_in_copy(
  codes: [u8],
  partners: Partners?,
  counts: [List<Int>],
  within: Int,
  at: Int,
) -> Bool {
  opaque
  any start in at + 1 - counts.size..at + 1 { starts_copy(codes, partners, counts, within, start) }
}

pub spec fn starts_copy(
  codes: [u8],
  partners: Partners?,
  counts: [List<Int>],
  within: Int,
  start: Int,
) -> Bool {
  end = start + counts.size
  columns = range_list(0, counts.size)
  is_open(codes, start, end)
    and (columns.count(column => not agrees(counts, column, codes.get(start + column))) <= within
      or (partners is some(paired)
        and columns.count(
          column => not agrees(
            counts,
            column,
            codes.get(end - 1 - column).map(code => paired.facing(code)),
          )
        ) <= within))
}

// Whether this is the consensus's symbol in that column.
spec fn agrees(counts: [List<Int>], column: Int, code: u8?) -> Bool {
  counts.get(column) is some(tally) and code is some(symbol) and is_first_commonest(tally, symbol)
}

spec fn is_copy(run: Site, dataset: Dataset, counts: [List<Int>], within: Int) -> Bool {
  run.end == run.start + counts.size
    and dataset.sequences.get(run.sequence) is some(codes)
    and starts_copy(codes, dataset.partners, counts, within, run.start)
}

// Whether each of this sequence's copies is among the runs.
spec fn are_all_listed(
  runs: [Site],
  dataset: Dataset,
  counts: [List<Int>],
  within: Int,
  sequence: Int,
) -> Bool {
  dataset.sequences.get(sequence) is some(codes) and every start in 0..codes.size {
    if starts_copy(codes, dataset.partners, counts, within, start) {
      is_listed(runs, sequence, start)
    }
  }
}

spec fn is_listed(runs: [Site], sequence: Int, start: Int) -> Bool {
  any run in runs { run.sequence == sequence and run.start == start }
}

spec fn is_consensus(consensus: [Size], counts: [List<Int>]) -> Bool {
  consensus.size == counts.size
    and every column, symbol in consensus { is_first_commonest(counts[column], symbol) }
}

spec fn least_distance(run: [u8], partners: Partners?, consensus: [Size]) -> Int {
  columns = range_list(0, consensus.size)
  forward = columns.count(column => differs(consensus, column, run.get(column)))
  paired = partners else return forward
  min(forward, columns.count(column => {
    differs(consensus, column, run.get(run.size - 1 - column).map(code => paired.facing(code)))
  }))
}

spec fn differs(consensus: [Size], column: Int, code: u8?) -> Bool {
  not (code is some(found) and consensus.get(column) is some(symbol) and found == symbol)
}

proof fn distance_decides(
  codes: [u8],
  partners: Partners?,
  start: Int,
  consensus: [Size],
  counts: [List<Int>],
  within: Int,
) {
  require is_consensus(consensus, counts), is_open(codes, start, start + counts.size)
  claim (least_distance(codes[start..start + counts.size], partners, consensus) <= within)
    == starts_copy(codes, partners, counts, within, start)
}
