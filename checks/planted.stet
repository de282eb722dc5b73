// Checks that words which are planted in drawn DNA are found.

import motif { BadLetter, Motif, NoPartners, Options, Site, discover }
import random { Rng }
import /support/draw { noise, plant, uneven_noise }

const sets = 10

const word = "AGATAAGCGC"
const turned_word = "GCGCTTATCT"
const other_word = "ATGACACGTG"

pub fn two_families() -> Bool {
  is_right_in(9, (edit rng) => {
    var sequences = noise(edit rng, 100, 200)
    _ = plant(edit rng, edit sequences[..50], word)
    _ = plant(edit rng, edit sequences[50..], other_word)
    found = discover(sequences, Options { width: 10, motifs: 2 })
    found.any(one => is_motif_of_half(one, word, 0))
      and found.any(one => is_motif_of_half(one, other_word, 1))
  })
}

fn is_motif_of_half(found: Motif, consensus: Str, half: Int) -> Bool {
  own = found.sites.count(site => site.sequence / 50 == half)
  convinces_of(found, consensus) and own >= 45 and found.sites.size - own <= 8
}

pub fn imperfect_copies() -> Bool {
  is_right_in(sets, (edit rng) => {
    var sequences = noise(edit rng, 100, 200)
    _ = plant(edit rng, edit sequences, word, redrawn: 2)
    found = discover(sequences, Options { width: 10 })[0]
    convinces_of(found, word) and found.sites.size >= 90
  })
}

pub fn two_parts() -> Bool {
  is_right_in(9, (edit rng) => {
    var sequences = noise(edit rng, 200, 300)
    _ = plant(edit rng, edit sequences[..20], "CACAGTG{".".repeat(23)}ACAAAAACC")
    found = discover(sequences, Options { width: 39 })[0]
    found.verdict is :convincing
      and 18 <= found.sites.size <= 25
      and found.consensus().starts_with("CACAGTG")
      and found.consensus().ends_with("ACAAAAACC")
  })
}

pub fn uneven_gc() -> Bool {
  long_word = "TGACGTCATCGAGCTTAGCA"
  is_right_in(9, (edit rng) => {
    var sequences = uneven_noise(edit rng, 500, 200)
    planted = plant(edit rng, edit sequences[..8], long_word)
    found = discover(sequences, Options { width: 20 })[0]
    convinces_of(found, long_word)
      and found.sites.size <= 12
      and found.sites.first_items(8) == planted
  })
}

// A word on either strand is found once, with its sites on the right strands.
pub fn either_strand() -> Bool {
  var reported = 0
  is_found_once = is_right_in(sets, (edit rng) => {
    var sequences = noise(edit rng, 30, 200)
    planted = plant(edit rng, edit sequences[..21], word, changed: 1, strands: :both)
    found = discover(sequences, Options { width: 10, motifs: 2, strands: :both })
    reported += planted.count(site => found[0].sites.has(site))
    convinces_of(found[0], word)
      and found[1].consensus() != word
      and found[1].consensus() != turned_word
  })

  Console.print("  {reported} of the {21 * sets} planted sites were reported")
  is_found_once and reported >= 195
}

// A word that each sequence has three times comes back as the second motif, unless its copies are
// masked. Then the other word comes second.
pub fn masked_copies() -> Bool {
  options = Options { width: 10, motifs: 2, strands: :both }
  var rng = random.new(1), came_back = 0, same_first = 0, other_second = 0
  for _ in 0..sets {
    sequences = enhancers(edit rng)
    plain = discover(sequences, options)
    masked = discover(sequences, Options { ..options, mask_within: 1 })
    came_back += Int(plain[0].consensus() == word and plain[1].consensus() == word)
    same_first += Int(masked[0] == plain[0])
    other_second += Int(convinces_of(masked[1], other_word))
  }

  Console.print("  without mask_within, the word came back in {came_back} of {sets} sets")
  Console.print("  with it, the first was the same in {same_first}")
  Console.print("  and the other word was second in {other_second}")
  came_back >= 9 and same_first == sets and other_second >= 9
}

fn enhancers(edit rng: Rng) -> List<Text> {
  var sequences = noise(edit rng, 40, 200), taken = List<Site>()
  for (next, count) in [(word, 40), (word, 40), (word, 40), (other_word, 28)] {
    edit holders = sequences[..count]
    taken += plant(edit rng, edit holders, next, redrawn: 1, strands: :both, clear_of: taken)
  }

  sequences
}

// Has `is_right` draw and judge each set, and passes if at least `needed` of them are right.
fn is_right_in(needed: Int, is_right: fn(edit Rng) -> Bool fails BadLetter | NoPartners) -> Bool {
  var rng = random.new(1), count = 0
  for _ in 0..sets { count += Int(is_right(edit rng)) }
  Console.print("  right in {count} of {sets} sets")
  count >= needed
}

fn convinces_of(found: Motif, consensus: Str) -> Bool {
  found.verdict is :convincing and found.consensus() == consensus
}
