// Draws ten sets of DNA in which every sequence has three copies of one word, and most have one of
// another. Each line has a set's two motifs without `mask_within`, whether the first is the same
// with it, and then the second motif with it. test/copies.sh checks them.

import motif
import random { Rng }

const repeated_word = "AGATAAGCGC"
const other_word = "ATGACACGTG"
const width = 10
const length = 200

// Redraws one of the word's letters, and puts it on a random strand.
fn imperfect(word: Str, edit rng: Rng) -> List<u8> {
  var letters = copy word.bytes
  letters[rng.below(width)] = "ACGT"[rng.below(4)]
  if rng.chance(0.5) { return letters }
  letters.reversed().map(letter => "TGCA"["ACGT".find(letter) else panic("the words are DNA")])
}

fn make_sequence(words: [Str], edit rng: Rng) -> Text {
  var letters = List.filled_by(length, _ => "ACGT"[rng.below(4)]), starts = List<Int>()
  for word in words {
    var start = rng.between(0, length - width)
    while starts.any(taken => (taken - start).abs() < width) {
      start = rng.between(0, length - width)
    }

    letters[start..start + width].copy_from(imperfect(word, edit rng))
    starts.push(start)
  }

  letters.utf8_lossy()
}

fn main() {
  words = [repeated_word, repeated_word, repeated_word, other_word]
  options = motif.Options { width, motifs: 2, strands: :both }
  var rng = random.new(1)
  for _ in 0..10 {
    sequences = List.filled_by(40, index => {
      make_sequence(words[..if index < 28 { 4 } else { 3 }], edit rng)
    })

    plain = motif.discover(sequences, options)
    masked = motif.discover(sequences, motif.Options { ..options, mask_within: 1 })
    before = "{plain[0].consensus()} {plain[1].consensus()}"
    Console.print("{before} {masked[0] == plain[0]} {masked[1].consensus()} {masked[1].verdict}")
  }
}
