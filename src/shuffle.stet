// Makes control data, in which any motif is destroyed and all that the background models is kept.

import random { Rng }
import ./background { Background }
import ./dataset { Dataset, stretches }

// Shuffles each stretch by itself, so hidden positions stay where they are, and the shuffled data
// offers a site exactly the places that the real data does.
pub fn shuffled(dataset: Dataset, background: Background, edit rng: Rng) -> Dataset {
  var control = copy dataset
  for edit codes in control.sequences {
    for stretch in stretches(codes) {
      edit part = codes[stretch.start..stretch.end]
      match background {
        :letters => rng.shuffle(edit part)
        :pairs => shuffle_keeping_pairs(edit part, dataset.symbol_count, edit rng)
      }
    }
  }

  control
}

// Picks evenly among the orders that have the same first symbol and the same adjacent pairs
// (Altschul and Erickson, 1985). With each pair as an edge between two symbols, such an order is a
// walk that uses every edge once.
fn shuffle_keeping_pairs(edit codes: [u8], symbol_count: Size, edit rng: Rng) {
  last = codes.last() else return
  var exits = List.filled(symbol_count, List<u8>())
  for at in 1..codes.size { exits[codes[at - 1]].push(codes[at]) }

  choose_final_exits(edit exits, last, edit rng)
  for symbol in 0..symbol_count {
    fixed = if symbol == last or exits[symbol].is_empty() { 0 } else { 1 }
    rng.shuffle(edit exits[symbol][fixed..])
  }

  for at in 1..codes.size {
    codes[at] = exits[codes[at - 1]].pop() else panic("the final exits all lead to the last symbol")
  }
}

// Moves the exit by which the walk finally leaves each symbol to the front of that symbol's list.
// The walk can't get stuck if those exits form a tree that leads to `last`, and Wilson's algorithm
// picks evenly among such trees.
fn choose_final_exits(edit exits: [List<u8>], last: u8, edit rng: Rng) {
  var in_tree = List.filled(exits.size, false)
  in_tree[last] = true
  for first in 0..exits.size {
    if exits[first].is_empty() { continue }

    var symbol = first
    while not in_tree[symbol] {
      exits[symbol].swap(0, rng.below(exits[symbol].size))
      symbol = exits[symbol][0]
    }

    symbol = first
    while not in_tree[symbol] {
      in_tree[symbol] = true
      symbol = exits[symbol][0]
    }
  }
}
