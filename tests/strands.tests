// Checks what a caller gets by searching both strands.

import motif { Alphabet, BadLetter, NoPartners, Options, discover, protein }

fn both(width: Int) -> Options { Options { width, strands: :both, background: :letters } }

const five: List<Text> = [
  "AGATAAGCGCTT", "CGCGCTTATCTG", "TCAGATTAGCGC", "GCGCTTATCTAC", "GAGATAAGCGCA",
]

fn places(found: motif.Motif) -> List<Text> {
  found.sites.map(site => "{site.start}..{site.end} {site.strand}")
}

test "the given strand alone blends a motif with its reverse complement" {
  found = discover(five, Options { ..both(10), strands: :given })
  expect found == discover(five, Options { width: 10, background: :letters })
  expect found[0].consensus() == "AGATTAGCGC" and found[0].score.to_fixed(4) == "18.0595"
  expect places(found[0])
    == ["0..10 forward", "2..12 forward", "2..12 forward", "1..11 forward", "1..11 forward"]
}

test "a motif on either strand is found as one" {
  found = discover(five, both(10))[0]
  expect found.verdict == :convincing and found.score.to_fixed(4) == "37.8284"
}

test "an alphabet without partners fails, whatever the sequences are" {
  options = Options { ..both(4), alphabet: each(protein, Alphabet("ACGT")) }
  expect discover(["HPQF", "HPQF"], options) fails NoPartners {}
  expect discover([], options) fails NoPartners {}
  expect discover(["HP-F"], options) fails NoPartners {}
}

expect discover(["ACGT", "AC-T"], both(4)) fails BadLetter { sequence: 1, position: 2 }
