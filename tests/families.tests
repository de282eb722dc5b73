// Checks that different families of sites are separate motifs, and imperfect copies are one.

import motif { Options, discover, protein }

test "two families of peptides are two motifs" {
  peptides: List<Text> = [
    "HPQFAKL", "SHPQFTG", "MDHPQFR", "WEVHPQF", "WDYMNYS", "GWDYMIC", "TLWDYME", "KASWDYM",
  ]

  options = Options { width: 4, motifs: 2, alphabet: protein, seed: each(0..5) }
  found = discover(peptides, options).sorted_by(one => one.consensus())
  expect found.map(one => one.consensus()) == ["HPQF", "WDYM"]
  expect found.flat_map(one => one.sites.map(site => site.sequence)) == [0, 1, 2, 3, 4, 5, 6, 7]
  for one in found {
    expect one.verdict == :convincing and one.sites.map(site => site.start) == [0, 1, 2, 3]
  }
}
