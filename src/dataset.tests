import ./alphabet { dna }

test "each letter becomes a code, and an empty sequence keeps its place" {
  dataset = encode(["GAnt", "", "C"], dna)
  expect dataset == Dataset { symbol_count: 4, sequences: [[2, 0, hidden, 3], [], [1]] }
}

test "the first stray letter is reported" {
  expect encode(["ACGT", "AC\nG!"], dna) fails BadLetter { sequence: 1, position: 2 }
  expect encode(["Aé"], dna) fails BadLetter { sequence: 0, position: 1 }
}

fn bounds(text: Str) -> List<(Int, Int)> {
  stretches(encode([text], dna).sequences[0]).map(stretch => (Int(stretch.start), Int(stretch.end)))
}

expect bounds("ACGT") == [(0, 4)]
expect bounds("ANNCGNT") == [(0, 1), (3, 5), (6, 7)]
expect bounds("NACN") == [(1, 3)]
expect bounds("NN").is_empty() and bounds("").is_empty()
