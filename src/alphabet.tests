test "DNA is read in either case, and its ambiguous letters are hidden" {
  expect "ACGTacgt".bytes.filter_map(letter => code_of(dna, letter)) == [0, 1, 2, 3, 0, 1, 2, 3]
  expect code_of(dna, each('N', 'n', 'R', 'y')) == hidden
  expect code_of(dna, each('U', '-', ' ', '>')) is none
}

test "RNA and protein are read in either case, with their own ambiguous letters" {
  expect "ACGUuNyT".bytes.map(letter => code_of(rna, letter))
    == [0, 1, 2, 3, 3, hidden, hidden, none]
  expect "AnYXb*-".bytes.map(letter => code_of(protein, letter))
    == [0, 11, 19, hidden, hidden, hidden, none]
}

test "each built-in alphabet is one that a caller could have made" {
  built_in = each(dna, rna, protein)
  expect Alphabet(built_in.symbols, built_in.unknown).symbols == built_in.symbols
}

test "a caller's alphabet tells upper case from lower" {
  steps = Alphabet("udU", unknown: "?")
  expect "udU?D".bytes.map(letter => code_of(steps, letter)) == [0, 1, 2, hidden, none]
}

expect Alphabet("") fails :no_symbols
expect Alphabet("aé") fails :not_ascii
expect Alphabet("ab", unknown: "é") fails :not_ascii
expect Alphabet("aba") fails :repeated('a')
expect Alphabet("ab", unknown: "b") fails :repeated('b')

fn other_strand(alphabet: Alphabet, text: Str) -> Text? {
  codes = text.bytes.filter_map(letter => code_of(alphabet, letter))
  turned = (try partners_of(alphabet)).reverse_complement(codes)
  turned.map(code => if code == hidden { '?' } else { alphabet.symbols[code] }).utf8_lossy()
}

expect other_strand(dna, "AACGNt") == "A?CGTT"
expect other_strand(rna, "AACGNu") == "A?CGUU"
expect other_strand(Alphabet("ACGTm1", partners: "TGCA1m"), "TTm1GA") == "TCm1AA"
expect other_strand(Alphabet("ABC", partners: "BAC"), "AACB") == "ACBB"
expect partners_of(protein) is none and partners_of(Alphabet("ACGT")) is none

expect Alphabet("ABC", partners: "") fails :wrong_partner_count
expect Alphabet("ABC", partners: "BA") fails :wrong_partner_count
expect Alphabet("ABC", partners: "BACC") fails :wrong_partner_count
expect Alphabet("ABC", partners: "BAD") fails :stray_partner('D')
expect Alphabet("ABC", unknown: "D", partners: "BAD") fails :stray_partner('D')
expect Alphabet("ABC", partners: "Bé") fails :not_ascii
expect Alphabet("ABC", partners: "BCA") fails :one_way_partner('A')
expect Alphabet("ABC", partners: "BAA") fails :one_way_partner('C')
