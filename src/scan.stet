// The loops in which the sampler spends its time: scoring every window of a sequence, and
// picking one of them. They use F32s, of which a vector holds twice as many.

import math
import random { Rng }

// A column of this many scores fits in one vector, which then looks up many symbols at once.
const small_column = 8

// How many scores each column takes up in a table.
pub fn stride_for(symbol_count: Size) -> Size { max(symbol_count, small_column) }

// Adds the score of the window that starts at `codes[i]` to `totals[i]`. A symbol's score in a
// column is `scores[column * stride + symbol]`. None of the codes may be hidden.
pub simd fn add_window_scores(codes: [u8], scores: [F32], stride: Size, edit totals: [F32]) {
  for column in 0..scores.size / stride {
    symbols = codes[column..column + totals.size]
    column_scores = scores[column * stride..(column + 1) * stride]
    if stride == small_column {
      var row = [F32(0); small_column]
      for symbol in 0..small_column { row[symbol] = column_scores[symbol] }

      // The remainder changes no code, but it spares a guard that would keep the loop scalar.
      for i in 0..totals.size { totals[i] += row[symbols[i] % small_column] }
    } else {
      for i in 0..totals.size { totals[i] += column_scores[symbols[i]] }
    }
  }
}

// A weight this far below the largest, as a natural log, is less than a draw of 53 bits can
// resolve. Treating it as 0 avoids subnormal floats, which are slow.
const negligible: F32 = -40.0

const block_size = 32

// Picks a position, with a chance in proportion to e to the power of its value. The values have to
// be finite, and are overwritten.
pub simd fn draw(edit weights: [F32], edit rng: Rng) -> Size {
  require weights.size >= 1
  claim result < weights.size

  largest = weights.max() else panic("there's at least one weight")
  for i in 0..weights.size {
    gap = weights[i] - largest
    weight = (if gap < negligible { negligible } else { gap }).exp()
    weights[i] = if gap < negligible { 0.0 } else { weight }
  }

  // Pick a block first, since a block's sum takes only a few vector instructions.
  var total = 0.0, chosen: Size = 0
  for first in 0..weights.size by block_size {
    sum = F64(math.sum(weights[first..].first_items(block_size)))
    total += sum
    if rng.float() * total < sum { chosen = first }
  }

  var block = [0.0; block_size]
  for i, weight in weights[chosen..].first_items(block_size) { block[i] = weight }
  chosen + (rng.weighted(block) else panic("the chosen block has some weight"))
}

// Returns the position of the largest value, or of the first if several tie.
pub simd fn find_largest(values: [F32]) -> Size {
  require values.size >= 1
  claim result < values.size

  largest = values.max() else panic("there's at least one value")
  var first: Size = 0
  while first + block_size <= values.size {
    var matches: u32 = 0
    for i in 0..block_size { matches |= u32(values[first + i] == largest) }
    if matches != 0 { break }
    first += block_size
  }

  first + (values[first..].find(largest) else panic("no value is NaN"))
}
