// Checks that different families of sites are separate motifs, and imperfect copies are one.

import motif { Options, Strands, discover, protein }
import random
import /support/draw { noise, plant }

test "two families of peptides are two motifs" {
  peptides: List<Text> = [
    "HPQFAKL", "SHPQFTG", "MDHPQFR", "WEVHPQF", "WDYMNYS", "GWDYMIC", "TLWDYME", "KASWDYM",
  ]

  options = Options { width: 4, motifs: 2, alphabet: protein, seed: each(0..5) }
  found = discover(peptides, options).sorted_by(one => one.consensus())
  expect found.map(one => one.consensus()) == ["HPQF", "WDYM"]
  expect found.flat_map(one => one.sites.map(site => site.sequence)) == [0, 1, 2, 3, 4, 5, 6, 7]
  for one in found {
    expect one.verdict == :convincing and one.sites.map(site => site.start) == [0, 1, 2, 3]
  }
}

test "words with no letter in common each get a motif, with just their own sites" (seed: u32) {
  var rng = random.new(seed), letters = copy protein.symbols.bytes
  rng.shuffle(edit letters)
  width = rng.between(4, 5)
  words = List.filled_by(rng.between(2, 4), at => letters[at * width..][..width].utf8_lossy())
  var peptides = words.flat_map(word => List.filled(rng.between(3, 12), word))
  rng.shuffle(edit peptides)

  options = Options { width, motifs: 5, alphabet: protein, seed, trials: 1, sweeps: 10 }
  found = discover(peptides, options)
  expect found.map(one => one.consensus()).sorted() == words.sorted()
  for one in found {
    expect one.words == peptides.filter(peptide => peptide == one.consensus())
  }
}

test "imperfect copies of unrelated words are one motif for each word" {
  var rng = random.new(each(0..12))
  words = noise(edit rng, rng.between(1, 3), 20)
  groups = words.map(word => {
    var sequences = noise(edit rng, 15, 30)
    _ = plant(edit rng, edit sequences, word, redrawn: 1)
    sequences
  })

  strands = each(Strands.all)
  options = Options { width: 20, motifs: words.size, strands, trials: 1, sweeps: 20 }
  found = discover(groups.flat_map(group => group), options)
  expect found.map(one => one.sites.map(site => site.sequence / 15)).sorted()
    == List.filled_by(words.size, group => List.filled(15, group))
}
