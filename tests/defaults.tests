// Checks what a caller gets by naming no background.

import motif { Options, discover, protein }
import random
import ./planted { noise }

const peptides: List<Text> = [
  "HPQFAKL", "SHPQFTG", "MDHPQFR", "WEVHPQF", "HPQFNYS", "GHPQFIC", "TLHPQFE", "KASHPQF",
]

test "a motif that every short peptide has convinces" {
  options = Options { width: 4, alphabet: protein }
  found = discover(peptides, options)
  expect found.size == 1 and found[0].consensus() == "HPQF"
  expect found[0].sites.map(site => site.start) == [0, 1, 2, 3, 0, 1, 2, 3]
  expect found[0].verdict == :convincing and found[0].p_value() == 0.05
  expect found[0].score.to_fixed(4) == "41.2035"
  expect found == discover(peptides, Options { ..options, background: :letters })
}

test "a word that all the proteins share convinces, however short they are" (seed: u32) {
  var rng = random.new(seed), letters = copy protein.symbols.bytes
  rng.shuffle(edit letters)
  word = letters[..rng.between(4, 6)].utf8_lossy()
  longest_flank = each(0, 2, 10)
  sequences = List.filled_by(rng.between(8, 12), _ => {
    noise(edit rng, 2, rng.between(0, longest_flank), protein.symbols).join(word)
  })

  options = Options { width: word.size, alphabet: protein, seed, restarts: 2, sweeps: 2 }
  found = discover(sequences, options)[0]
  expect found.consensus() == word and found.verdict == :convincing
}
