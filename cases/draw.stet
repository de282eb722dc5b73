// Draws sets of DNA, and plants words in them.

import motif { Site }
import random { Rng }

pub fn noise(edit rng: Rng, count: Size, length: Size, letters: Str = "ACGT") -> List<Text> {
  List.filled_by(
    count,
    _ => List.filled_by(length, _ => letters[rng.below(letters.size)]).utf8_lossy(),
  )
}

// Each sequence has its own share of G and C, from 20% to 80%.
pub fn uneven_noise(edit rng: Rng, count: Size, length: Size) -> List<Text> {
  List.filled_by(count, _ => {
    share = 0.2 + 0.6 * rng.float()
    List
      .filled_by(length, _ => (if rng.chance(share) { "GC" } else { "AT" })[rng.below(2)])
      .utf8_lossy()
  })
}

// Writes `word` at a random place in each sequence. In each copy, its dots and `redrawn` of its
// columns are drawn afresh.
pub fn plant(edit rng: Rng, edit sequences: [Text], word: Str, redrawn: Size = 0) -> List<Site> {
  columns = List.filled_by(word.size, column => column)
  var sites = List<Site>()
  for sequence, edit text in sequences {
    var letters = copy text.bytes
    start = rng.between(0, text.size - word.size)
    changed = rng.sample(columns, redrawn)
    for column, letter in word.bytes {
      is_drawn = letter == '.' or changed.has(column)
      letters[start + column] = if is_drawn { "ACGT"[rng.below(4)] } else { letter }
    }

    text = letters.utf8_lossy()
    sites.push(Site { sequence, start, end: start + word.size })
  }

  sites
}
