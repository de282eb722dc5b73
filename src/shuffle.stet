// Makes control data, in which any motif is destroyed and all that the background models is kept.

import random { Rng }
import ./alphabet { hidden }
import ./background { Background }
import ./dataset { Dataset, Stretch, stretches }
import ./masking { Masking }
import ./sites { is_open }

// Shuffles what remains. Each stretch is shuffled by itself, so hidden positions stay where they
// are, and the shuffled data offers a site exactly the places that the real data does.
//
// If a motif's copies were masked, the real data has none left, so the shuffle mustn't make any.
// Data that lacks some words has more of the others, and would beat shuffles that had them all.
pub fn shuffled(masking: Masking, background: Background, edit rng: Rng) -> Dataset {
  claim is_shuffle_of(result, masking.remaining)

  symbol_count = masking.remaining.symbol_count
  var control = copy masking.remaining
  for sequence, edit codes in control.sequences {
    shuffle_stretches(edit codes, symbol_count, background, edit rng, (mixed, part) => {
      not masking.has_copy_in(sequence, mixed, part)
    })
  }

  control
}

// Whether each sequence has its gaps in the same places, and as many of each symbol.
pub spec fn is_shuffle_of(control: Dataset, dataset: Dataset) -> Bool {
  control.symbol_count == dataset.symbol_count
    and control.partners == dataset.partners
    and control.sequences.size == dataset.sequences.size
    and every sequence, codes in control.sequences {
      is_reordering_of(codes, dataset.sequences[sequence])
    }
}

spec fn is_reordering_of(after: [u8], before: [u8]) -> Bool {
  after.size == before.size
    and is_permutation(after, before)
    and every at, code in after { (code == hidden) == (before[at] == hidden) }
}

// A long stretch may hardly ever come out in an allowed order, so then its halves are shuffled
// instead. That's as likely to happen whichever order it was in, so it favors no allowed order.
fn shuffle_stretches(
  edit codes: [u8],
  symbol_count: Size,
  background: Background,
  edit rng: Rng,
  is_allowed: fn([u8], Stretch) -> Bool,
) {
  claim is_reordering_of(codes, old codes)

  var pending = stretches(codes).reversed()
  while pending.pop() is some(part) {
    invariant is_reordering_of(codes, old codes)
    invariant every next in pending { is_open(old codes, next.start, next.end) }

    is_mixed = try_shuffle(edit codes, part, symbol_count, background, edit rng, is_allowed)
    middle = (part.start + part.end) / 2
    if not is_mixed and part.start < middle {
      pending.push(Stretch { ..part, start: middle })
      pending.push(Stretch { ..part, end: middle })
    }
  }
}

const tries_per_part = 10

// Returns false, and leaves the part as it was, if none of its tries is allowed.
fn try_shuffle(
  edit codes: [u8],
  part: Stretch,
  symbol_count: Size,
  background: Background,
  edit rng: Rng,
  is_allowed: fn([u8], Stretch) -> Bool,
) -> Bool {
  proved require is_open(codes, part.start, part.end)
  claim is_reordering_of(codes, old codes)

  before = copy codes[part.start..part.end]
  for _ in 0..tries_per_part {
    edit symbols = codes[part.start..part.end]
    match background {
      :letters => rng.shuffle(edit symbols)
      :pairs => shuffle_keeping_pairs(edit symbols, symbol_count, edit rng)
    }

    if is_allowed(codes, part) { return true }
  }

  codes[part.start..part.end].copy_from(before)
  false
}

// Picks evenly among the orders that have the same first symbol and the same adjacent pairs
// (Altschul and Erickson, 1985). With each pair as an edge between two symbols, such an order is a
// walk that uses every edge once.
fn shuffle_keeping_pairs(edit codes: [u8], symbol_count: Size, edit rng: Rng) {
  claim is_permutation(codes, old codes)

  last = codes.last() else return
  var exits = List.filled(symbol_count, List<u8>())
  for at in 1..codes.size {
    invariant are_accounted_for(codes[..at], codes[..1], exits)

    exits[codes[at - 1]].push(codes[at])
  }

  choose_final_exits(edit exits, last, edit rng)
  for symbol in 0..symbol_count {
    fixed = if symbol == last or exits[symbol].is_empty() { 0 } else { 1 }
    rng.shuffle(edit exits[symbol][fixed..])
  }

  for at in 1..codes.size {
    invariant are_accounted_for(old codes, codes[..at], exits)

    codes[at] = exits[codes[at - 1]].pop() else panic("the final exits all lead to the last symbol")
  }
}

// Whether each of the codes is either in the walk so far, or an exit that's still to be taken.
spec fn are_accounted_for(codes: [u8], walked: [u8], exits: [List<u8>]) -> Bool {
  codes.size == walked.size + exits.sum(list => list.size) and every code: u8 {
    codes.count_of(code) == walked.count_of(code) + exits.sum(list => list.count_of(code))
  }
}

// Moves the exit by which the walk finally leaves each symbol to the front of that symbol's list.
// The walk can't get stuck if those exits form a tree that leads to `last`, and Wilson's algorithm
// picks evenly among such trees.
fn choose_final_exits(edit exits: [List<u8>], last: u8, edit rng: Rng) {
  claim exits.sum(list => list.size) == (old exits).sum(list => list.size)
  claim every code: u8 {
    exits.sum(list => list.count_of(code)) == (old exits).sum(list => list.count_of(code))
  }

  var in_tree = List.filled(exits.size, false)
  in_tree[last] = true
  for first in 0..exits.size {
    if exits[first].is_empty() { continue }

    var symbol = first
    while not in_tree[symbol] {
      exits[symbol].swap(0, rng.below(exits[symbol].size))
      symbol = exits[symbol][0]
    }

    symbol = first
    while not in_tree[symbol] {
      in_tree[symbol] = true
      symbol = exits[symbol][0]
    }
  }
}
