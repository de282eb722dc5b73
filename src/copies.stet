// Finds every run of symbols that's close to a motif's consensus, so that it can be masked.

import ./dataset { Dataset }
import ./sites { Site, code_at, commonest, open_starts }

pub type Mismatches = Int where it >= 0

// Returns where each copy of the motif with these counts lies. Copies may overlap. A mask blocks
// both strands, so each is given once, as forward, whichever strand is close.
pub fn find_copies(dataset: Dataset, counts: [List<Int>], within: Mismatches) -> List<Site> {
  consensus = counts.map(column => commonest(column))
  var copies = List<Site>()
  for sequence, codes in dataset.sequences {
    for start in open_starts(codes, consensus.size) {
      run = Site { sequence, start, end: start + consensus.size }
      if fewest_mismatches(dataset, run, consensus) <= within { copies.push(run) }
    }
  }

  copies
}

fn fewest_mismatches(dataset: Dataset, run: Site, consensus: [Size]) -> Int {
  forward = mismatches(dataset, run, consensus)
  if dataset.partners is none { return forward }
  min(forward, mismatches(dataset, Site { ..run, strand: :reverse }, consensus))
}

fn mismatches(dataset: Dataset, run: Site, consensus: [Size]) -> Int {
  var count = 0
  for column, symbol in consensus {
    if code_at(dataset, run, column) != symbol { count += 1 }
  }

  count
}
