// Checks what a caller gets by naming no background.

import motif { Alphabet, Background, Options, discover, dna, protein, rna }
import random
import /support/draw { noise }

const peptides: List<Text> = [
  "HPQFAKL", "SHPQFTG", "MDHPQFR", "WEVHPQF", "HPQFNYS", "GHPQFIC", "TLHPQFE", "KASHPQF",
]

test "a motif that every short peptide has convinces" {
  options = Options { width: 4, alphabet: protein }
  found = discover(peptides, options)
  expect found.size == 1 and found[0].consensus() == "HPQF"
  expect found[0].sites.map(site => site.start) == [0, 1, 2, 3, 0, 1, 2, 3]
  expect found[0].verdict == :convincing and found[0].p_value() == 0.05
  expect found[0].score.to_fixed(4) == "41.2035"
  expect found == discover(peptides, Options { ..options, background: :letters })
}

test "every trial ties in those peptides if I name :pairs, or use an alphabet of my own" {
  found = discover(
    peptides,
    each(
      Options { width: 4, alphabet: protein, background: :pairs },
      Options { width: 4, alphabet: Alphabet("ACDEFGHIKLMNPQRSTVWY") },
    ),
  )

  expect found.size == 1 and found[0].score.to_fixed(4) == "39.2159"
  expect found[0].sites.map(site => site.start) == [0, 1, 2, 3, 0, 1, 2, 3]
  expect found[0].shuffled_scores.all(score => (score - found[0].score).abs() <= 1e-6)
  expect found[0].verdict == :unconvincing and found[0].p_value() == 1.0
}

test "options that are copied with another alphabet take its default, unless they named one" {
  (first, background) = each(
    (Options { width: 4 }, Background.letters),
    (Options { width: 4, background: :pairs }, Background.pairs),
  )

  expect discover(peptides, Options { ..first, alphabet: protein })
    == discover(peptides, Options { width: 4, alphabet: protein, background })
}

test "a repeat is no surprise in DNA or RNA, and is judged by its letters in proteins" {
  repeats: List<Text> = ["ACACACAC", "ACACACAC", "ACACACAC"]
  found = discover(repeats, Options { width: 8, alphabet: each(dna, rna) })[0]
  expect found.verdict == :unconvincing and found.p_value() == 1.0

  options = Options { width: 8, alphabet: protein }
  expect discover(repeats, options)
    == discover(repeats, Options { ..options, background: :letters })
}

test "naming no background gives exactly the answer of naming the alphabet's default" (seed: u32) {
  (alphabet, background) = each(
    (protein, Background.letters),
    (dna, Background.pairs),
    (rna, Background.pairs),
    (Alphabet("01"), Background.pairs),
    (Alphabet(protein.symbols, protein.unknown), Background.pairs),
  )

  var rng = random.new(seed)
  letters = alphabet.symbols.repeat(5) + alphabet.unknown
  sequences = noise(edit rng, rng.between(2, 4), rng.between(4, 60), letters)
  width = rng.between(1, 4)
  options = Options { width, alphabet, seed, motifs: 2, trials: 2, restarts: 1, sweeps: 1 }
  expect discover(sequences, options) == discover(sequences, Options { ..options, background })
}

test "a word that all the proteins share convinces, however short they are" (seed: u32) {
  var rng = random.new(seed), letters = copy protein.symbols.bytes
  rng.shuffle(edit letters)
  word = letters[..rng.between(4, 6)].utf8_lossy()
  longest_flank = each(0, 2, 10)
  sequences = List.filled_by(rng.between(8, 12), _ => {
    noise(edit rng, 2, rng.between(0, longest_flank), protein.symbols).join(word)
  })

  options = Options { width: word.size, alphabet: protein, seed, restarts: 2, sweeps: 2 }
  found = discover(sequences, options)[0]
  expect found.consensus() == word and found.verdict == :convincing
}
