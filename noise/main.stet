// Searches fresh random DNA with the default options, as many times as its argument says. Each line
// has how many trials scored as well as the find, and then the rest of the answer. test/noise.sh
// checks them.

import motif
import random

fn main() -> u8 {
  [some(runs)] = Env.args().map(arg => arg.to_int()) else {
    Log.line("give the number of runs")
    return 2
  }

  var rng = random.new(1)
  for seed in 0..runs {
    sequences = List.filled_by(15, _ => List.filled_by(80, _ => "ACGT"[rng.below(4)]).utf8_lossy())
    found = motif.discover(sequences, motif.Options { width: 8, seed })[0]
    rank = found.shuffled_scores.count(score => found.score - score <= 1e-6)
    Console.print("{rank} {found.verdict} {found.score} {found.shuffled_scores} {found.sites}")
  }

  0
}
