// Checks the rules in NOTES.md on crowded, gappy input, using only what a caller can see.

import motif { Alphabet, Background, Options, Strands, discover }
import random
import /support/draw { Letter, noise, texts_of }
import /support/plain_copies { plain_copies }
import /support/reading { read_site, turned }

type SmallWidth = Int where 1 <= it <= 5
type FewMismatches = Int where 0 <= it <= 3

test "the rules hold for any sequences" (
  letters: List<List<Letter>>,
  width: SmallWidth,
  background: Background,
  seed: Int,
  within: FewMismatches,
) {
  strands = each(Strands.all)
  sequences = texts_of(letters)
  options = Options {
    width,
    background,
    strands,
    seed,
    motifs: 4,
    trials: 2,
    restarts: 2,
    sweeps: 2,
    mask_within: each(none, some(within)),
  }

  found = discover(sequences, options)
  first_alone = discover(sequences, Options { ..options, motifs: 1, mask_within: none })
  expect found.first_items(1) == first_alone

  // Each site and masked copy is crossed out here, so a later site that overlaps it would hold an
  // n.
  var unused = sequences.map(sequence => copy sequence.bytes)
  for one in found {
    expect one.sites.size >= 2 and one.score.is_finite()
    expect Set.of(one.sites.map(site => site.sequence)).size == one.sites.size
    for site in one.sites {
      expect site.end == site.start + width and site.end <= sequences[site.sequence].size
      expect strands is :both or site.strand is :forward
      expect not unused[site.sequence][site.start..site.end].has('n')
      unused[site.sequence][site.start..site.end].fill('n')
    }

    for run in plain_copies(one, sequences, options) {
      unused[run.sequence][run.start..run.end].fill('n')
    }

    expect one.shuffled_scores.size == 2
    expect (one.verdict is :unconvincing)
      == one.shuffled_scores.any(score => one.score - score <= 1e-6)

    words = one.sites.map(site => read_site(sequences[site.sequence], site))
    expect one.words == words.map(word => word.utf8_lossy().upper_ascii())
    expect one.counts.size == width
    for column, counts in one.counts {
      seen = words.map(word => word[column])
      expect counts.sum() == one.sites.size
      expect counts == "acgt".bytes.map(symbol => seen.count(letter => letter == symbol))
    }

    if strands is :both {
      for index, word in words {
        expect turned(word) != word or one.sites[index].strand is :forward
      }

      other_way = List.filled_by(width, column => {
        seen = words.map(word => turned(word)[column])
        "acgt".bytes.min_by(symbol => (-seen.count(letter => letter == symbol), symbol))
          else panic("there are four")
      })

      expect one.consensus() <= other_way.utf8_lossy().upper_ascii()
    }
  }

  with_room = unused.count(sequence => sequence.split('n').any(stretch => stretch.size >= width))
  expect found.size == 4 or (found.size < 4 and with_room < 2)
}

// The proofs say nothing of a call that panics or never ends. A column's layout changes between 8
// symbols and 9, and 128 is the most that an alphabet can have.
test "a search runs until there's no room left, whatever the alphabet's size" (
  seed: u32,
  width: SmallWidth,
  background: Background,
) {
  symbols = List.filled_by(each(1, 2, 8, 9, 128), at => u8(127 - at)).utf8_lossy()
  var rng = random.new(seed)
  sequences = noise(edit rng, 3, 20, symbols) + noise(edit rng, 2, rng.below(8), symbols)
  found = discover(sequences, Options {
    width,
    background,
    alphabet: Alphabet(symbols, partners: symbols.bytes.reversed().utf8_lossy()),
    strands: each(Strands.all),
    motifs: Int.max_value(),
    trials: 1,
    restarts: 2,
    sweeps: 1,
  })

  expect found.size >= 2
  expect found.all(one => one.score.is_finite() and one.shuffled_scores[0].is_finite())
  expect found.all(one => one.consensus().size == width)
}
