import ./alphabet { dna, partners_of }
import ./dataset { encode }

test "a row is its sequence, followed on both strands by a gap and the reverse complement" {
  texts: List<Text> = ["AACN", ""]
  expect Layout(encode(texts, dna)).rows == encode(texts, dna).sequences
  expect Layout(encode(texts, dna, partners_of(dna))).rows
    == encode(["AACNNNGTT", "N"], dna).sequences
}

test "a site in a row's second half folds onto the reverse strand" {
  dataset = encode(["AACN"], dna, partners_of(dna))
  forward = Site { sequence: 0, start: 1, end: 3 }
  expect folded(forward, dataset) == forward
  expect folded(Site { sequence: 0, start: 6, end: 8 }, dataset)
    == Site { ..forward, strand: :reverse }
}
