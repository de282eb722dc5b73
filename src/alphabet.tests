test "DNA is read in either case, and its ambiguous letters are hidden" {
  expect "ACGTacgt".bytes.filter_map(letter => code_of(dna, letter)) == [0, 1, 2, 3, 0, 1, 2, 3]
  expect code_of(dna, each('N', 'n', 'R', 'y')) == hidden
  expect code_of(dna, each('U', '-', ' ', '>')) is none
}

test "RNA and protein are read in either case, with their own ambiguous letters" {
  expect "ACGUuNyT".bytes.map(letter => code_of(rna, letter))
    == [0, 1, 2, 3, 3, hidden, hidden, none]
  expect "AnYXb*-".bytes.map(letter => code_of(protein, letter))
    == [0, 11, 19, hidden, hidden, hidden, none]
}

test "each built-in alphabet is one that a caller could have made" {
  built_in = each(dna, rna, protein)
  expect Alphabet(built_in.symbols, built_in.unknown).symbols == built_in.symbols
}

test "a caller's alphabet tells upper case from lower" {
  steps = Alphabet("udU", unknown: "?")
  expect "udU?D".bytes.map(letter => code_of(steps, letter)) == [0, 1, 2, hidden, none]
}

expect Alphabet("") fails :no_symbols
expect Alphabet("aé") fails :not_ascii
expect Alphabet("ab", unknown: "é") fails :not_ascii
expect Alphabet("aba") fails :repeated('a')
expect Alphabet("ab", unknown: "b") fails :repeated('b')
