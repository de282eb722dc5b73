// Draws ten sets of DNA in which every sequence has three copies of one word, and most have one of
// another. Each line has a set's two motifs without `mask_within`, whether the first is the same
// with it, and then the second motif with it. test/copies.sh checks them.

import motif
import random { Rng }
import /support/draw { noise, plant }

const repeated_word = "AGATAAGCGC"
const other_word = "ATGACACGTG"
const width = 10

fn draw_enhancers(edit rng: Rng) -> List<Text> {
  var sequences = noise(edit rng, 40, 200), taken = List<motif.Site>()
  for (word, count) in [
    (repeated_word, 40),
    (repeated_word, 40),
    (repeated_word, 40),
    (other_word, 28),
  ] {
    taken += plant(
      edit rng,
      edit sequences[..count],
      word,
      redrawn: 1,
      strands: :both,
      clear_of: taken,
    )
  }

  sequences
}

fn main() {
  options = motif.Options { width, motifs: 2, strands: :both }
  var rng = random.new(1)
  for _ in 0..10 {
    sequences = draw_enhancers(edit rng)
    plain = motif.discover(sequences, options)
    masked = motif.discover(sequences, motif.Options { ..options, mask_within: 1 })
    before = "{plain[0].consensus()} {plain[1].consensus()}"
    Console.print("{before} {masked[0] == plain[0]} {masked[1].consensus()} {masked[1].verdict}")
  }
}
