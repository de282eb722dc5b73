// Checks what a caller gets by naming no background.

import motif { Options, discover, protein }

const peptides: List<Text> = [
  "HPQFAKL", "SHPQFTG", "MDHPQFR", "WEVHPQF", "HPQFNYS", "GHPQFIC", "TLHPQFE", "KASHPQF",
]

test "a motif that every short peptide has convinces" {
  options = Options { width: 4, alphabet: protein }
  found = discover(peptides, options)
  expect found.size == 1 and found[0].consensus() == "HPQF"
  expect found[0].sites.map(site => site.start) == [0, 1, 2, 3, 0, 1, 2, 3]
  expect found[0].verdict == :convincing and found[0].p_value() == 0.05
  expect found[0].score.to_fixed(4) == "41.2035"
  expect found == discover(peptides, Options { ..options, background: :letters })
}
