// Runs the cases that its arguments name, each on many drawn sets of DNA. As ordinary tests, they'd
// take many minutes.

import motif { Background, Motif, Options, Strands, discover }
import random { Rng }
import /support/draw { noise, plant, uneven_noise }

type Case =
  | two_families
  | imperfect_copies
  | two_parts
  | uneven_gc
  | uneven_noise
  | masked_noise
  | noise_with_any_mask
  | short_noise

const quick = Options { width: 4, motifs: 6, restarts: 2, sweeps: 5 }

fn passes(case: Case) -> Bool {
  match case {
    :two_families => count_of_ten(separates_two_families) >= 9
    :imperfect_copies => count_of_ten(keeps_imperfect_copies) == 10
    :two_parts => count_of_ten(finds_both_parts) >= 9
    :uneven_gc => count_of_ten(finds_word_in_uneven_gc) >= 9
    :uneven_noise => most_convincing(
      40,
      Options { width: 20 },
      (edit rng) => uneven_noise(edit rng, 500, 200),
    ) <= 6
    :masked_noise => [(4, 1, 5), (8, 4, 2), (6, 1, 3), (8, 2, 3)].all(((width, within, motifs)) => {
      options = Options { width, motifs, strands: :both, mask_within: within }
      most_convincing(40, options, (edit rng) => noise(edit rng, 100, 200)) <= 6
    })
    :noise_with_any_mask => is_fair_with_any_mask()
    :short_noise => [2, 3].all(width => {
      options = Options { ..quick, width, background: :letters }
      most_convincing(100, options, (edit rng) => noise(edit rng, 300, 20)) <= 13
    })
  }
}

fn count_of_ten(is_right: fn(edit Rng) -> Bool) -> Int {
  var rng = random.new(1), count = 0
  for _ in 0..10 { count += Int(is_right(edit rng)) }
  Console.print("  right in {count} of 10 sets")
  count
}

// Counts the sets in which each motif convinces, and returns the largest count.
fn most_convincing(sets: Int, options: Options, draw_set: fn(edit Rng) -> List<Text>) -> Int {
  var rng = random.new(1), counts = List.filled(options.motifs, 0)
  for _ in 0..sets {
    for round, found in search(draw_set(edit rng), options) {
      counts[round] += Int(found.verdict is :convincing)
    }
  }

  Console.print("  at width {options.width}, the motifs convinced in {counts} of {sets} sets")
  counts.max() else panic("at least one motif is asked for")
}

fn search(sequences: [Text], options: Options) -> List<Motif> {
  discover(sequences, options) catch e { panic("drawn DNA was refused: {e}") }
}

fn separates_two_families(edit rng: Rng) -> Bool {
  var sequences = noise(edit rng, 100, 200)
  _ = plant(edit rng, edit sequences[..50], "AGATAAGCGC")
  _ = plant(edit rng, edit sequences[50..], "ATGACACGTG")
  found = search(sequences, Options { width: 10, motifs: 2 })
  found.any(one => is_motif_of_half(one, "AGATAAGCGC", 0))
    and found.any(one => is_motif_of_half(one, "ATGACACGTG", 1))
}

fn is_motif_of_half(found: Motif, word: Str, half: Int) -> Bool {
  own = found.sites.count(site => site.sequence / 50 == half)
  convinces_of(found, word) and own >= 45 and found.sites.size - own <= 8
}

fn convinces_of(found: Motif, word: Str) -> Bool {
  found.verdict is :convincing and found.consensus().contains(word)
}

fn keeps_imperfect_copies(edit rng: Rng) -> Bool {
  var sequences = noise(edit rng, 100, 200)
  _ = plant(edit rng, edit sequences, "AGATAAGCGC", redrawn: 2)
  found = search(sequences, Options { width: 10 })[0]
  convinces_of(found, "AGATAAGCGC") and found.sites.size >= 90
}

fn finds_both_parts(edit rng: Rng) -> Bool {
  var sequences = noise(edit rng, 200, 300)
  _ = plant(edit rng, edit sequences[..20], "CACAGTG{".".repeat(23)}ACAAAAACC")
  found = search(sequences, Options { width: 39 })[0]
  found.verdict is :convincing
    and 18 <= found.sites.size <= 25
    and found.consensus().starts_with("CACAGTG")
    and found.consensus().ends_with("ACAAAAACC")
}

fn finds_word_in_uneven_gc(edit rng: Rng) -> Bool {
  var sequences = uneven_noise(edit rng, 500, 200)
  planted = plant(edit rng, edit sequences[..8], "TGACGTCATCGAGCTTAGCA")
  found = search(sequences, Options { width: 20 })[0]
  convinces_of(found, "TGACGTCATCGAGCTTAGCA")
    and found.sites.size <= 12
    and found.sites.first_items(8) == planted
}

// With few symbols or a short width, even a small `mask_within` masks much of the data by chance.
fn is_fair_with_any_mask() -> Bool {
  var worst = 0
  for (letters, width, within) in [
    ("ACGT", 2, 0),
    ("ACGT", 3, 1),
    ("ACGT", 4, 1),
    ("ACGT", 6, 3),
    ("AT", 6, 1),
    ("AT", 8, 2),
  ] {
    for (background, strands) in [(Background.letters, Strands.given), (:pairs, :both)] {
      options = Options { ..quick, width, background, strands, mask_within: within }
      count = most_convincing(60, options, (edit rng) => noise(edit rng, 60, 200, letters))
      worst = max(worst, count)
    }
  }

  worst <= 10  // A fair count is larger once in 6,000 times.
}

fn main() -> u8 {
  var code: u8 = 0
  for name in Env.args() {
    case = Case.from_name(name.utf8_lossy()) else return usage()
    Console.print(case.name)
    if not passes(case) {
      Console.print("  FAILED")
      code = 1
    }
  }

  code
}

fn usage() -> u8 {
  Log.line("the cases are {Case.all}")
  2
}
