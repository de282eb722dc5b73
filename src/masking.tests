import ./alphabet { dna }
import ./dataset { encode }
import /support/counts { counts_of }

test "masking hides the sites and nothing else" {
  whole = encode(["ACGT", "AAAA", "TTCA"], dna)
  var masking = Masking(whole)
  masking.add_sites([
    Site { sequence: 0, start: 1, end: 3 },
    Site { sequence: 2, start: 2, end: 4 },
  ])
  expect masking.remaining == encode(["ANNT", "AAAA", "TTNN"], dna)
}

test "a copy is masked even if a site has masked part of it" {
  whole = encode(["TTGATCC"], dna)
  var masking = Masking(whole)
  masking.add_sites([Site { sequence: 0, start: 0, end: 3 }])
  masking.add_copies(counts_of("GAT"), 0)
  expect masking.remaining == encode(["NNNNNCC"], dna)
}

test "a shuffle has a copy if one reaches into the part, even from under a mask" {
  (text, expected) = each(("NNTCCCC", true), ("NNCCATC", false), ("NNCTCCC", false))
  whole = encode(["GACCCCT"], dna)
  var masking = Masking(whole)
  masking.add_sites([Site { sequence: 0, start: 0, end: 2 }])
  masking.add_copies(counts_of("GAT"), 0)
  codes = encode([text], dna).sequences[0]
  expect masking.has_copy_in(0, codes, Stretch { start: 2, end: 7 }) == expected
}

test "a copy that lies wholly outside the part doesn't count" {
  whole = encode(["CCAGTCC"], dna)
  var masking = Masking(whole)
  masking.add_copies(counts_of("GAT"), 0)
  codes = encode(["CCGATCC"], dna).sequences[0]
  start = each(0..7)
  expect masking.has_copy_in(0, codes, Stretch { start, end: start + 1 }) == (2 <= start < 5)
}
