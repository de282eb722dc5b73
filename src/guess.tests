import ./alphabet { dna }
import ./dataset { encode }
import /support/draw { Letter, texts_of }

test "a guess is made around the word that's most surprising, which needn't be the commonest" {
  texts: List<Text> = ["AAAAAACGTAAAAA", "ACGTAAAAAAAAAA", "AAAAAAAAACGTAA", "AAAACGAAAAAAAA"]
  space = Space(encode(texts, dna), 5, :letters)
  words = enriched_words(space, 1)
  expect words == [[1, 2, 3]]
  expect around(space, words[0]).windows == [5, 0, 8, 3]
  expect only_at(space, words[0]).windows == [5, 0, 8, none]
}

test "no word is offered if none recurs" {
  expect enriched_words(Space(encode(["AC", "GT"], dna), 2, :letters), 3).is_empty()
}

test "a word is only offered if two sequences have it" (letters: List<List<Letter>>) {
  space = Space(encode(texts_of(letters), dna), each(1, 3, 8), :pairs)
  for word in enriched_words(space, 5) {
    expect space.tracks.count(track => track.codes.contains(word)) >= 2
  }
}
