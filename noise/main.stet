// Searches fresh random DNA with the default options, as many times as its first argument says, and
// on the strands that its second names. Each line has how many trials scored as well as the find,
// and then the rest of the answer. test/noise.sh checks them.

import motif
import random

fn main() -> u8 {
  [first, second] = Env.args() else return usage()
  runs = first.to_int() else return usage()
  strands = motif.Strands.from_name(second.utf8_lossy()) else return usage()

  var rng = random.new(1)
  for seed in 0..runs {
    sequences = List.filled_by(15, _ => List.filled_by(80, _ => "ACGT"[rng.below(4)]).utf8_lossy())
    found = motif.discover(sequences, motif.Options { width: 8, seed, strands })[0]
    rank = found.shuffled_scores.count(score => found.score - score <= 1e-6)
    Console.print("{rank} {found.verdict} {found.score} {found.shuffled_scores} {found.sites}")
  }

  0
}

fn usage() -> u8 {
  Log.line("give the number of runs, and then `given` or `both`")
  2
}
