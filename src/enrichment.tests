import ./examples { dna_space }
import /support/draw { Letter, texts_of }

test "no word is offered if none recurs" {
  expect enriched_words(dna_space(["AC", "GT"], 2, :letters), 3).is_empty()
}

test "a word is only offered if two sequences have it" (letters: List<List<Letter>>) {
  space = dna_space(texts_of(letters), each(1, 3, 8), :pairs)
  for word in enriched_words(space, 5) {
    expect space.tracks.count(track => track.codes.contains(word)) >= 2
  }
}
