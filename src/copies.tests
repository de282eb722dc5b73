import ./alphabet { Partners, dna, partners_of }
import ./dataset { encode }
import /support/counts { counts_of }

// Returns where each sequence's copies start, for a motif whose only word is `word`.
fn starts(texts: [Text], word: Str, within: Int, partners: Partners? = none) -> List<List<Size>> {
  copies = find_copies(encode(texts, dna, partners), counts_of(word), within)
  expect copies.all(run => run.end == run.start + word.size)
  List.filled_by(texts.size, sequence => {
    copies.filter(run => run.sequence == sequence).map(run => run.start)
  })
}

test "a copy differs from the consensus in at most so many columns" {
  texts: List<Text> = ["GATTAC", "CGATTAG", "CATTAG", "GATTA", ""]
  expect starts(texts, "GATTAC", 0) == [[0], [], [], [], []]
  expect starts(texts, "GATTAC", 1) == [[0], [1], [], [], []]
  expect starts(texts, "GATTAC", 2) == [[0], [1], [0], [], []]
}

test "copies may overlap" { expect starts(["ACACACGGTACAC"], "ACAC", 0) == [[0, 2, 9]] }

test "a run with an ambiguous letter is never a copy, however many mismatches are allowed" {
  expect starts(["NATTAC", "CCCCCCCRCCCCC"], "GATTAC", each(6, Int.max_value())) == [[], [0, 1]]
}

test "a run's reverse complement is only read on both strands" {
  texts: List<Text> = ["GTAATC", "ACTAATC", "GATTAC"]
  expect starts(texts, "GATTAC", 1) == [[], [], [0]]
  expect starts(texts, "GATTAC", 1, partners_of(dna)) == [[0], [1], [0]]
  expect starts(["GAATTC"], "GAATTC", 0, partners_of(dna)) == [[0]]
}

test "a tied column matches only the symbol that the consensus has" {
  copies = find_copies(encode(["ACGT"], dna), [[0, 2, 2, 1]], 0)
  expect copies == [Site { sequence: 0, start: 1, end: 2 }]
}

test "codes have a copy if it's on a strand that's searched" {
  (text, on_one_strand, on_both) =
    each(("GATCCCC", true, true), ("GACCATC", false, true), ("GACTCCC", false, false))

  codes = encode([text], dna).sequences[0]
  expect has_copy(codes, none, counts_of("GAT"), 0) == on_one_strand
  expect has_copy(codes, partners_of(dna), counts_of("GAT"), 0) == on_both
}
