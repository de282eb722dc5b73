// Runs the cases that its arguments name, each on many drawn sets of DNA. As ordinary tests, they'd
// take many minutes.

import motif { Background, Motif, Options, Strands, discover }
import random { Rng }
import /support/draw { noise, uneven_noise }
import ./planted

type Case =
  | two_families
  | imperfect_copies
  | two_parts
  | uneven_gc
  | either_strand
  | masked_copies
  | uneven_noise
  | masked_noise
  | noise_with_any_mask
  | short_noise

const quick = Options { width: 4, motifs: 6, restarts: 2, sweeps: 5 }

fn passes(case: Case) -> Bool {
  match case {
    :two_families => planted.two_families()
    :imperfect_copies => planted.imperfect_copies()
    :two_parts => planted.two_parts()
    :uneven_gc => planted.uneven_gc()
    :either_strand => planted.either_strand()
    :masked_copies => planted.masked_copies()
    :uneven_noise => most_convincing(
      40,
      Options { width: 20 },
      (edit rng) => uneven_noise(edit rng, 500, 200),
    ) <= 6
    :masked_noise => [(4, 1, 5), (8, 4, 2), (6, 1, 3), (8, 2, 3)].all(((width, within, motifs)) => {
      options = Options { width, motifs, strands: :both, mask_within: within }
      most_convincing(40, options, (edit rng) => noise(edit rng, 100, 200)) <= 6
    })
    :noise_with_any_mask => is_fair_with_any_mask()
    :short_noise => [2, 3].all(width => {
      options = Options { ..quick, width, background: :letters }
      most_convincing(100, options, (edit rng) => noise(edit rng, 300, 20)) <= 13
    })
  }
}

// Counts the sets in which each motif convinces, and returns the largest count.
fn most_convincing(sets: Int, options: Options, draw_set: fn(edit Rng) -> List<Text>) -> Int {
  var rng = random.new(1), counts = List.filled(options.motifs, 0)
  for _ in 0..sets {
    for round, found in search(draw_set(edit rng), options) {
      counts[round] += Int(found.verdict is :convincing)
    }
  }

  Console.print("  at width {options.width}, the motifs convinced in {counts} of {sets} sets")
  counts.max() else panic("at least one motif is asked for")
}

fn search(sequences: [Text], options: Options) -> List<Motif> {
  discover(sequences, options) catch e { panic("drawn DNA was refused: {e}") }
}

// With few symbols or a short width, even a small `mask_within` masks much of the data by chance.
fn is_fair_with_any_mask() -> Bool {
  var worst = 0
  for (letters, width, within) in [
    ("ACGT", 2, 0),
    ("ACGT", 3, 1),
    ("ACGT", 4, 1),
    ("ACGT", 6, 3),
    ("AT", 6, 1),
    ("AT", 8, 2),
  ] {
    for (background, strands) in [(Background.letters, Strands.given), (:pairs, :both)] {
      options = Options { ..quick, width, background, strands, mask_within: within }
      count = most_convincing(60, options, (edit rng) => noise(edit rng, 60, 200, letters))
      worst = max(worst, count)
    }
  }

  worst <= 10  // A fair count is larger once in 6,000 times.
}

fn main() -> u8 {
  var code: u8 = 0
  for name in Env.args() {
    case = Case.from_name(name.utf8_lossy()) else return usage()
    Console.print(case.name)
    if not passes(case) {
      Console.print("  FAILED")
      code = 1
    }
  }

  code
}

fn usage() -> u8 {
  Log.line("the cases are {Case.all}")
  2
}
