import motif { Alphabet, BadLetter, Options, Site, discover }
import random
import /support/draw { noise, plant }

fn quick(width: Int) -> Options { Options { width, trials: 1, restarts: 3, sweeps: 30 } }

// Noise sometimes spells most of a motif by chance, and no search can tell that from a planted
// copy.
fn copies_of(word: Str, sequences: [Text]) -> List<Site> {
  var sites = List<Site>()
  for sequence, text in sequences {
    for start in 0..=text.size - word.size {
      var matches = 0
      for column, letter in word.bytes { matches += Int(text[start + column] == letter) }
      if 3 * matches >= 2 * word.size {
        sites.push(Site { sequence, start, end: start + word.size })
      }
    }
  }

  sites
}

test "an imperfect motif is found, and the sequences that lack it get no site" {
  var rng = random.new(each(1..4))
  var sequences = noise(edit rng, 20, 60)
  planted = plant(edit rng, edit sequences[..14], "TGACGTCATCGAGCTT", redrawn: 1)
  found = discover(sequences, Options { ..quick(16), background: each(motif.Background.all) })
  expect found.size == 1
  expect found[0].consensus() == "TGACGTCATCGAGCTT"
  expect found[0].sites[..14] == planted
  expect found[0].sites == copies_of("TGACGTCATCGAGCTT", sequences)
}

test "masking the stronger motif lets the weaker one be found" {
  var rng = random.new(1)
  var sequences = noise(edit rng, 20, 70)
  stronger = plant(edit rng, edit sequences, "TGACGTCATCGAGCTT", redrawn: 1)
  weaker = plant(edit rng, edit sequences[..13], "CCATAAGGTTAGACTC", redrawn: 1, clear_of: stronger)
  found = discover(sequences, Options { ..quick(16), motifs: 2 })
  expect found.size == 2 and found[0].sites == stronger and found[1].sites[..13] == weaker
  expect found[1].sites == copies_of("CCATAAGGTTAGACTC", sequences)
}

test "a motif is found in proteins" {
  var rng = random.new(1)
  var sequences = noise(edit rng, 12, 50, motif.protein.symbols)
  planted =
    plant(edit rng, edit sequences[..10], "GPSGCGKT", redrawn: 1, letters: motif.protein.symbols)
  background = each(motif.Background.all)
  found = discover(sequences, Options { ..quick(8), alphabet: motif.protein, background })
  expect found[0].consensus() == "GPSGCGKT"

  // By chance, NQCGCMKQ agrees with planted copies in five of its eight columns.
  expect found[0].sites == planted + [Site { sequence: 10, start: 42, end: 50 }]
}

test "the background keeps a skewed composition from passing for the motif" {
  var rng = random.new(1)
  var sequences = noise(edit rng, 20, 60, "AAAAAAAAAAAACGT")
  _ = plant(edit rng, edit sequences[..10], "CGTGCTGC", redrawn: 1)
  expect discover(sequences, Options { width: 8 })[0].consensus() == "CGTGCTGC"
}

test "a site can touch either end, and sequences with no room keep their numbers" {
  sequences: List<Text> = ["", "GATTACAGcc", "GAT", "ctgattacag", "GATTNCAG", "GATTACAG"]
  found = discover(sequences, Options { ..quick(8), motifs: 3, background: :letters })
  expect found.size == 1
  expect found[0].sites == [
    Site { sequence: 1, start: 0, end: 8 },
    Site { sequence: 3, start: 2, end: 10 },
    Site { sequence: 5, start: 0, end: 8 },
  ]

  expect found[0].words == ["GATTACAG", "GATTACAG", "GATTACAG"]
  expect found[0].symbols == "ACGT"
  expect found[0].counts[0] == [0, 0, 3, 0] and found[0].counts[1] == [3, 0, 0, 0]
}

test "a tie in the consensus goes to the alphabet's first symbol" {
  expect discover(["ab", "ba"], Options { ..quick(2), alphabet: Alphabet("ba") })[0].consensus()
    == "bb"
}

test "words keep the case of a caller's own symbols" {
  found = discover(["uU?", "?uu"], Options { ..quick(2), alphabet: Alphabet("uU", unknown: "?") })
  expect found[0].words == ["uU", "uu"]
}

test "two sequences that share nothing get a site each, and don't convince" {
  found = discover(["AAAAAAAA", "CGTCGATC"], Options { width: 4 })
  expect found.size == 1 and found[0].sites.map(site => site.sequence) == [0, 1]
  expect found[0].verdict == :unconvincing
}

test "nothing is found unless two sequences have room for a site" {
  expect discover([], quick(4)).is_empty()
  expect discover(["ACGTACGT", "ACG"], quick(4)).is_empty()
  expect discover(["ACGT", "ACGT"], quick(Int.max_value())).is_empty()
}

expect discover(["ACGT", "ACGU"], quick(2)) fails BadLetter { sequence: 1, position: 3 }

test "the seed alone decides what chance picks" {
  var rng = random.new(1)
  sequences = noise(edit rng, 10, 60)
  options = Options { ..quick(8), motifs: 3, sweeps: 5 }
  expect discover(sequences, options) == discover(sequences, options)
  expect discover(sequences, options) != discover(sequences, Options { ..options, seed: 1 })
}

test "a motif is found quickly even if its sites are a tiny share of the windows" {
  var rng = random.new(each(1..4))
  var sequences = noise(edit rng, 10, 3000)
  planted = plant(edit rng, edit sequences, "TGACGTCATCGAGCTT", redrawn: 1)
  expect discover(sequences, Options { ..quick(16), sweeps: 2 })[0].sites == planted
}

test "a long repeat in one sequence doesn't hide a motif that the others share" {
  var rng = random.new(each(1..4))
  var sequences = noise(edit rng, 10, 3000)
  planted = plant(edit rng, edit sequences, "TGACGTCATCGAGCTT", redrawn: 1)
  sequences.push("CAG".repeat(40))
  expect discover(sequences, Options { ..quick(16), sweeps: 2 })[0].sites == planted
}

test "a motif is found even if few of the sequences have it" {
  var rng = random.new(each(1..4))
  var sequences = noise(edit rng, 2000, 40)
  planted = plant(edit rng, edit sequences[..10], "TGACGTCATCGAGCTTAGCA", redrawn: 1)
  sites = discover(sequences, quick(20))[0].sites
  expect sites[..10] == planted

  // Among so many windows, a few resemble the motif by chance.
  lookalikes = copies_of("TGACGTCATCGAGCTTAGCA", sequences)
  expect sites.all(site => lookalikes.has(site))
}

test "a motif in two parts is found whole, however far apart they are" (seed: u32) {
  set_time_limit(120s)
  var rng = random.new(seed)
  parts = noise(edit rng, 2, rng.between(9, 12))
  words = noise(edit rng, 20, rng.between(1, 50)).map(gap => parts.join(gap))
  width = words[0].size
  holders = words.map(word => noise(edit rng, 2, rng.between(40, 80)).join(word))
  sequences = holders + noise(edit rng, 100, width + 120)
  found = discover(sequences, Options { width, trials: 1, sweeps: 2 })[0]
  expect found.words.first_items(20) == words
}

test "a long word in a few sequences convinces, however the sequences differ in composition" (
  seed: u32,
) {
  set_time_limit(300s)
  (alphabet, background, strands) = each(
    (motif.dna, motif.Background.pairs, motif.Strands.given),
    (motif.dna, motif.Background.pairs, motif.Strands.both),
    (motif.dna, motif.Background.letters, motif.Strands.given),
    (motif.protein, motif.Background.letters, motif.Strands.given),
  )

  // Each sequence has its own mix of the alphabet's two halves. On both strands, the background
  // takes partners as equally common, so there they're in the same half.
  var rng = random.new(seed), symbols = copy alphabet.symbols.bytes
  if strands is :both { symbols = copy "ATCG".bytes } else { rng.shuffle(edit symbols) }
  halves = symbols.chunks(symbols.size / 2).map(half => half.utf8_lossy())
  var sequences = List.filled_by(200, _ => {
    tenths = rng.between(1, 9)
    noise(edit rng, 1, 60, halves[0].repeat(tenths) + halves[1].repeat(10 - tenths))[0]
  })

  word = noise(edit rng, 1, 30, alphabet.symbols)[0]
  for edit text in sequences[..8] { text = text[..15] + word + text[45..] }
  options = Options { width: 30, alphabet, background, strands, trials: 1, sweeps: 2 }
  found = discover(sequences, options)[0]
  expect found.sites.count(site => site.sequence < 8 and site.start == 15) == 8
  expect found.verdict == :convincing
  expect found.sites.size <= 12  // A few windows may resemble the word by chance.
}
