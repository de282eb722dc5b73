// Searches fresh random DNA with the default options, as many times as its first argument says, and
// on the strands that its second names. Each line has how many trials scored as well as the find,
// and then the rest of the answer. test/noise.sh checks them. A third argument is `mask_within`,
// and then the find is the second motif.

import motif
import random
import /support/draw { noise }

fn main() -> u8 {
  args = Env.args()
  [first, second, ..] = args else return usage()
  runs = first.to_int() else return usage()
  strands = motif.Strands.from_name(second.utf8_lossy()) else return usage()
  var options = motif.Options { width: 8, strands }
  if args.get(2) is some(third) {
    within = third.to_int() else return usage()
    options.mask_within = some(motif.Mismatches.of(within) else return usage())
    options.motifs = 2
  }

  var rng = random.new(1)
  for seed in 0..runs {
    sequences = noise(edit rng, 15, 80)
    found = motif.discover(sequences, motif.Options { ..options, seed })[options.motifs - 1]
    rank = found.shuffled_scores.count(score => found.score - score <= 1e-6)
    Console.print("{rank} {found.verdict} {found.score} {found.shuffled_scores} {found.sites}")
  }

  0
}

fn usage() -> u8 {
  Log.line("give the number of runs, then `given` or `both`, and maybe a number of mismatches")
  2
}
