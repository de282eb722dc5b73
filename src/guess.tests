import ./enrichment { enriched_words }
import ./examples { dna_space }

test "a guess is made around the word that's most surprising, which needn't be the commonest" {
  texts: List<Text> = ["AAAAAACGTAAAAA", "ACGTAAAAAAAAAA", "AAAAAAAAACGTAA", "AAAACGAAAAAAAA"]
  space = dna_space(texts, 5, :letters)
  words = enriched_words(space, 1)
  expect words == [[1, 2, 3]]
  expect around(space, words[0]).windows == [5, 0, 8, 3]
  expect only_at(space, words[0]).windows == [5, 0, 8, none]
}
