import ./examples { dna_space }
import /support/draw { noise }

test "the restarts that have no enriched word are random, and each word also gets a climb" {
  space = dna_space(["AC", "AC", "GT"], 2, :letters)
  word: List<u8> = [0]
  expect list_starts(space, 1) == [:around(word), :only_at(word), :no_sites]
  expect list_starts(space, 2) == [:around(word), :at_random, :only_at(word), :no_sites]
  expect list_starts(dna_space(["AC", "GT"], 2, :letters), 2) == [:at_random, :at_random, :no_sites]
}

test "a climb from a word that only one sequence has still ends with two sites" {
  space = dna_space(["AAAAAAAA", "CGTCGATC"], 4, :pairs)
  var rng = random.new(1)
  expect peak_from(space, :only_at([0, 0]), 1, edit rng).site_count == 2
}

// The proof of this says nothing of a climb that panics.
test "a climb ends with at least two sites, whatever word it starts from" (seed: u32) {
  var rng = random.new(seed)
  texts = noise(edit rng, rng.between(2, 6), rng.between(4, 12))
  space = dna_space(texts, 4, :pairs)
  word = List.filled_by(rng.between(1, 4), _ => u8(rng.below(4)))
  expect peak_from(space, :only_at(word), 1, edit rng).site_count >= 2
}
