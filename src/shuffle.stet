// Makes control data, in which any motif is destroyed and all that the background models is kept.

import random { Rng }
import ./alphabet { hidden }
import ./background { Background }
import ./dataset { Dataset, stretches }

// Shuffles each stretch by itself, so hidden positions stay where they are, and the shuffled data
// offers a site exactly the places that the real data does.
pub fn shuffled(dataset: Dataset, background: Background, edit rng: Rng) -> Dataset {
  claim is_shuffle_of(result, dataset)

  var control = copy dataset
  for edit codes in control.sequences {
    shuffle_stretches(edit codes, dataset.symbol_count, background, edit rng)
  }

  control
}

// Whether each sequence has its gaps in the same places, and as many of each symbol.
pub spec fn is_shuffle_of(control: Dataset, dataset: Dataset) -> Bool {
  control.symbol_count == dataset.symbol_count
    and control.partners == dataset.partners
    and control.sequences.size == dataset.sequences.size
    and every sequence, codes in control.sequences {
      is_reordering_of(codes, dataset.sequences[sequence])
    }
}

spec fn is_reordering_of(after: [u8], before: [u8]) -> Bool {
  after.size == before.size
    and is_permutation(after, before)
    and every at, code in after { (code == hidden) == (before[at] == hidden) }
}

fn shuffle_stretches(edit codes: [u8], symbol_count: Size, background: Background, edit rng: Rng) {
  claim is_reordering_of(codes, old codes)

  for stretch in stretches(codes) {
    edit part = codes[stretch.start..stretch.end]
    match background {
      :letters => rng.shuffle(edit part)
      :pairs => shuffle_keeping_pairs(edit part, symbol_count, edit rng)
    }
  }
}

// Picks evenly among the orders that have the same first symbol and the same adjacent pairs
// (Altschul and Erickson, 1985). With each pair as an edge between two symbols, such an order is a
// walk that uses every edge once.
fn shuffle_keeping_pairs(edit codes: [u8], symbol_count: Size, edit rng: Rng) {
  claim is_permutation(codes, old codes)

  last = codes.last() else return
  var exits = List.filled(symbol_count, List<u8>())
  for at in 1..codes.size {
    invariant are_accounted_for(codes[..at], codes[..1], exits)

    exits[codes[at - 1]].push(codes[at])
  }

  choose_final_exits(edit exits, last, edit rng)
  for symbol in 0..symbol_count {
    fixed = if symbol == last or exits[symbol].is_empty() { 0 } else { 1 }
    rng.shuffle(edit exits[symbol][fixed..])
  }

  for at in 1..codes.size {
    invariant are_accounted_for(old codes, codes[..at], exits)

    codes[at] = exits[codes[at - 1]].pop() else panic("the final exits all lead to the last symbol")
  }
}

// Whether each of the codes is either in the walk so far, or an exit that's still to be taken.
spec fn are_accounted_for(codes: [u8], walked: [u8], exits: [List<u8>]) -> Bool {
  codes.size == walked.size + exits.sum(list => list.size) and every code: u8 {
    codes.count_of(code) == walked.count_of(code) + exits.sum(list => list.count_of(code))
  }
}

// Moves the exit by which the walk finally leaves each symbol to the front of that symbol's list.
// The walk can't get stuck if those exits form a tree that leads to `last`, and Wilson's algorithm
// picks evenly among such trees.
fn choose_final_exits(edit exits: [List<u8>], last: u8, edit rng: Rng) {
  claim exits.sum(list => list.size) == (old exits).sum(list => list.size)
  claim every code: u8 {
    exits.sum(list => list.count_of(code)) == (old exits).sum(list => list.count_of(code))
  }

  var in_tree = List.filled(exits.size, false)
  in_tree[last] = true
  for first in 0..exits.size {
    if exits[first].is_empty() { continue }

    var symbol = first
    while not in_tree[symbol] {
      exits[symbol].swap(0, rng.below(exits[symbol].size))
      symbol = exits[symbol][0]
    }

    symbol = first
    while not in_tree[symbol] {
      in_tree[symbol] = true
      symbol = exits[symbol][0]
    }
  }
}
