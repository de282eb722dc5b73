// Checks that a motif seldom convinces in noise, where nothing is planted.

import motif { Background, Motif, Options, Strands, discover }
import random { Rng }
import /support/draw { noise, uneven_noise }

const one_strand = Options { width: 8 }
const both_strands = Options { width: 8, strands: :both }
const quick = Options { width: 4, motifs: 6, restarts: 2, sweeps: 5 }

// In a fair comparison, each rank from 0 to 19 is equally likely. The limits here and on both
// strands are three standard deviations. The mean is the sharper test: trials of only 10 sweeps
// bring it down to 6.6.
pub fn ranks_on_one_strand() -> Bool {
  answers = search_small_sets(300, one_strand)
  most_convincing(answers, one_strand) <= 26 and 8.5 <= mean_rank(answers) <= 10.5
}

pub fn ranks_on_both_strands() -> Bool {
  answers = search_small_sets(200, both_strands)
  most_convincing(answers, both_strands) <= 20 and 8.3 <= mean_rank(answers) <= 10.7
}

// The first motif takes the data's best chance pattern, so a second one's ranks aren't even. With
// the first one's copies masked too, still no more than about 5 of 100 should convince.
pub fn second_motif() -> Bool {
  options = Options { ..both_strands, motifs: 2, mask_within: 2 }
  answers = search_small_sets(100, options)
  answers.all(found => found.size == 2) and most_convincing(answers, options) <= 11
}

// Without `mask_within`, a very short motif's sites can still be much of the data.
pub fn short_motifs() -> Bool {
  [2, 3].all(width => {
    options = Options { ..quick, width, background: :letters }
    answers = search_sets(100, options, (edit rng) => noise(edit rng, 300, 20))
    most_convincing(answers, options) <= 13
  })
}

// With few symbols or a short width, even a small `mask_within` masks much of the data by chance.
pub fn any_mask() -> Bool {
  var worst = 0
  for (letters, width, within) in [
    ("ACGT", 2, 0),
    ("ACGT", 3, 1),
    ("ACGT", 4, 1),
    ("ACGT", 6, 3),
    ("AT", 6, 1),
    ("AT", 8, 2),
  ] {
    for (background, strands) in [(Background.letters, Strands.given), (:pairs, :both)] {
      options = Options { ..quick, width, background, strands, mask_within: within }
      answers = search_sets(60, options, (edit rng) => noise(edit rng, 60, 200, letters))
      worst = max(worst, most_convincing(answers, options))
    }
  }

  worst <= 10  // A fair count is larger once in 6,000 times.
}

pub fn large_masked() -> Bool {
  [(4, 1, 5), (8, 4, 2), (6, 1, 3), (8, 2, 3)].all(((width, within, motifs)) => {
    options = Options { width, motifs, strands: :both, mask_within: within }
    answers = search_sets(40, options, (edit rng) => noise(edit rng, 100, 200))
    most_convincing(answers, options) <= 6
  })
}

pub fn large_uneven() -> Bool {
  options = Options { width: 20 }
  answers = search_sets(40, options, (edit rng) => uneven_noise(edit rng, 500, 200))
  most_convincing(answers, options) <= 6
}

// test/cores.sh compares these between runs.
pub fn print_answers() {
  for answer in search_small_sets(20, one_strand) + search_small_sets(20, both_strands) {
    found = answer[0]
    Console.print("{found.verdict} {found.score} {found.shuffled_scores} {found.sites}")
  }
}

// The motifs that were found in one set.
type Answer = List<Motif>

// Each set gets a seed of its own.
fn search_sets(sets: Size, options: Options, draw_set: fn(edit Rng) -> List<Text>) -> List<Answer> {
  var rng = random.new(1)
  List.filled_by(sets, seed => discover(draw_set(edit rng), Options { ..options, seed }))
}

fn search_small_sets(sets: Size, options: Options) -> List<Answer> {
  search_sets(sets, options, (edit rng) => noise(edit rng, 15, 80))
}

// Counts the sets in which each motif convinces, and returns the largest count.
fn most_convincing(answers: [Answer], options: Options) -> Int {
  var counts = List.filled(options.motifs, 0)
  for answer in answers {
    for round, found in answer { counts[round] += Int(found.verdict is :convincing) }
  }

  Console.print(
    "  at width {options.width}, the motifs convinced in {counts} of {answers.size} sets"
  )
  counts.max() else panic("at least one motif is asked for")
}

// A motif's rank is how many of its trials scored as well as it did.
fn mean_rank(answers: [Answer]) -> F64 {
  ranks = answers.map(answer => {
    answer[0].shuffled_scores.count(score => answer[0].score - score <= 1e-6)
  })

  mean = F64(ranks.sum()) / F64(ranks.size)
  Console.print("  the first motif's mean rank was {mean.to_fixed(2)}")
  mean
}
