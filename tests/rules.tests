// Checks the rules in NOTES.md on crowded, gappy input, using only what a caller can see.

import motif { Background, Options, discover }

type Letter = a | c | g | t | n
type SmallWidth = Int where 1 <= it <= 5

test "the rules hold for any sequences" (
  letters: List<List<Letter>>,
  width: SmallWidth,
  background: Background,
  seed: Int,
) {
  sequences = letters.map(sequence => sequence.map(letter => letter.name).join(""))
  found = discover(sequences, Options {
    width,
    background,
    seed,
    motifs: 4,
    trials: 2,
    restarts: 2,
    sweeps: 2,
  })

  // Each site is crossed out here, so one that overlaps it would hold an n.
  var unused = sequences.map(sequence => copy sequence.bytes)
  for one in found {
    expect one.sites.size >= 2 and one.score.is_finite()
    expect Set.of(one.sites.map(site => site.sequence)).size == one.sites.size
    for site in one.sites {
      expect site.end == site.start + width and site.end <= sequences[site.sequence].size
      expect not unused[site.sequence][site.start..site.end].has('n')
      unused[site.sequence][site.start..site.end].fill('n')
    }

    expect one.shuffled_scores.size == 2
    expect (one.verdict is :unconvincing) == one.shuffled_scores.any(score => score >= one.score)

    expect one.counts.size == width
    for column, counts in one.counts {
      seen = one.sites.map(site => sequences[site.sequence][site.start + column])
      expect counts.sum() == one.sites.size
      expect counts == "acgt".bytes.map(symbol => seen.count(letter => letter == symbol))
    }
  }

  with_room = unused.count(sequence => sequence.split('n').any(stretch => stretch.size >= width))
  expect found.size == 4 or (found.size < 4 and with_room < 2)
}
