// Checks what a caller gets by searching both strands.

import motif {
  Alphabet, Background, BadLetter, Motif, NoPartners, Options, Site, Strand, discover, protein, rna,
}
import random
import /support/draw { noise }
import /support/reading { places, turned }

fn both(width: Int) -> Options { Options { width, strands: :both, background: :letters } }

const five: List<Text> = [
  "AGATAAGCGCTT", "CGCGCTTATCTG", "TCAGATTAGCGC", "GCGCTTATCTAC", "GAGATAAGCGCA",
]

test "the given strand alone blends a motif with its reverse complement" {
  found = discover(five, Options { ..both(10), strands: :given })
  expect found == discover(five, Options { width: 10, background: :letters })
  expect found[0].consensus() == "AGATTAGCGC" and found[0].score.to_fixed(4) == "18.0595"
  expect places(found[0]) == [
    "0: 0..10 forward", "1: 2..12 forward", "2: 2..12 forward", "3: 1..11 forward",
    "4: 1..11 forward",
  ]
}

test "a motif on either strand is found as one" {
  found = discover(five, both(10))[0]
  expect found.verdict == :convincing and found.score.to_fixed(4) == "37.8284"
  expect found.consensus() == "AGATAAGCGC" and found.counts[4] == [4, 0, 0, 1]
  expect found.words == ["AGATAAGCGC", "AGATAAGCGC", "AGATTAGCGC", "AGATAAGCGC", "AGATAAGCGC"]
  expect places(found) == [
    "0: 0..10 forward", "1: 1..11 reverse", "2: 2..12 forward", "3: 0..10 reverse",
    "4: 1..11 forward",
  ]
}

test "turning two sequences round only moves their sites" {
  options = Options { ..both(10), background: each(Background.all) }
  before = discover(five, options)[0]
  after = discover(["AAGCGCTTATCT", five[1], five[2], "GTAGATAAGCGC", five[4]], options)[0]
  expect_alike(before, after)
  expect places(after) == [
    "0: 2..12 reverse", "1: 1..11 reverse", "2: 2..12 forward", "3: 2..12 forward",
    "4: 1..11 forward",
  ]
}

fn expect_alike(before: Motif, after: Motif) {
  expect after.words == before.words and after.counts == before.counts
  expect after.score == before.score and after.shuffled_scores == before.shuffled_scores
  expect after.verdict == before.verdict
}

// With few letters, there are many ties, and many words and sequences that read the same both ways.
test "turning any sequences round changes nothing but where their sites are said to lie" (
  seed: u32,
  background: Background,
) {
  var rng = random.new(seed)
  letters = each("AT", "ACGTacgtNR")
  texts = List.filled_by(rng.between(2, 6), _ => noise(edit rng, 1, rng.below(14), letters)[0])
  is_turned = texts.map(_ => rng.chance(0.5))
  rewritten = List.filled_by(texts.size, at => {
    if is_turned[at] { turned(texts[at]).utf8_lossy() } else { texts[at] }
  })

  options = Options {
    ..both(rng.between(1, 5)),
    background,
    seed,
    motifs: 4,
    trials: 2,
    restarts: 2,
    sweeps: 2,
    mask_within: each(none, some(rng.below(2))),
  }

  (before, after) = (discover(texts, options), discover(rewritten, options))
  expect after.size == before.size
  for round, found in before {
    expect_alike(found, after[round])
    for index, site in found.sites {
      text = texts[site.sequence].upper_ascii().replace("R", "N")
      expected = if is_turned[site.sequence] and turned(text) != text.bytes {
        word = text.bytes[site.start..site.end]
        strand = if turned(word) == word { Strand.forward } else { site.strand.other() }
        Site { ..site, start: text.size - site.end, end: text.size - site.start, strand }
      } else {
        site
      }

      expect after[round].sites[index] == expected
    }
  }
}

test "a later site covers the same letters, though what was left reads the same on both strands" {
  options = Options { ..both(4), motifs: 2, seed: each(0..4) }
  before = discover(["ACCANGGGGNTGGT", "GGGG", "GGGG", "GGGGNACCA"], options)
  after = discover(["ACCANCCCCNTGGT", "GGGG", "GGGG", "GGGGNACCA"], options)
  expect before.map(found => found.consensus()) == ["CCCC", "ACCA"]
  expect after[1].sites[0].start == 14 - before[1].sites[0].end
}

test "a site that reads the same on both strands is forward" {
  found = discover(["GAATTC", "GAATTC", "GAATTC"], both(6))[0]
  expect places(found) == ["0: 0..6 forward", "1: 0..6 forward", "2: 0..6 forward"]
  expect found.score.to_fixed(4) == "10.3655"
}

test "a motif's sites block both strands" {
  found = discover(["GGTTTT", "AAAACC"], Options { ..both(6), motifs: 2 })
  expect found.size == 1 and found[0].consensus() == "AAAACC"
  expect found[0].score.to_fixed(4) == "3.7568"
  expect places(found[0]) == ["0: 0..6 reverse", "1: 0..6 forward"]
}

test "RNA pairs A with U, and its ambiguous letters block both strands" {
  found = discover(["NNuguaaauaN", "UAUUUACA", "CCNCC"], Options { ..both(8), alphabet: rna })[0]
  expect places(found) == ["0: 2..10 reverse", "1: 0..8 forward"]
  expect found.words == ["UAUUUACA", "UAUUUACA"] and found.score.to_fixed(4) == "2.5320"
}

test "an alphabet of my own is read by its partners" {
  alphabet = Alphabet("ACGTm1", partners: "TGCA1m")
  found = discover(["TTm1GA", "TCm1AA"], Options { ..both(6), alphabet })[0]
  expect found.consensus() == "TCm1AA" and found.score.to_fixed(4) == "5.3326"
  expect places(found) == ["0: 0..6 reverse", "1: 0..6 forward"]
}

test "the way round follows the alphabet's order, and not ASCII's" {
  options = Options { ..both(6), alphabet: Alphabet("TGCA", partners: "ACGT"), seed: each(0..4) }
  expect discover(["GGTTTT", "AAAACC"], options)[0].consensus() == "GGTTTT"
}

// One way round is GAAAAAA, which is before its reverse complement. The tie makes the other
// ATTTTTC.
test "each way round breaks its own ties before the two are compared" {
  found = discover(["GAAAAAA", "GAAAAAT"], Options { ..both(7), seed: each(0..4) })[0]
  expect found.consensus() == "ATTTTTC" and found.words == ["TTTTTTC", "ATTTTTC"]
}

test "an alphabet without partners fails, whatever the sequences are" {
  options = Options { ..both(4), alphabet: each(protein, Alphabet("ACGT")) }
  expect discover(["HPQF", "HPQF"], options) fails NoPartners {}
  expect discover([], options) fails NoPartners {}
  expect discover(["HP-F"], options) fails NoPartners {}
}

expect discover(["ACGT", "AC-T"], both(4)) fails BadLetter { sequence: 1, position: 2 }
