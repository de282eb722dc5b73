// Compares a find with what the same search turns up in shuffled data.

import parallel
import random
import ./dataset { Dataset }
import ./options { Options }
import ./search { search }
import ./shuffle { shuffled }

pub type Verdict = convincing | unconvincing

// Returns the best score in each shuffled trial. A trial has to get the very search that the real
// data does, since a cheaper one would make noise look convincing.
pub fn shuffled_scores(dataset: Dataset, options: Options, seed: u64) -> List<F64> {
  claim result.size == options.trials

  parallel.filled_by(options.trials, trial => {
    var rng = random.stream(seed, trial)
    control = shuffled(dataset, options.background, edit rng)
    find = search(control, options, rng.next()) else panic("a shuffle keeps every window")
    find.score
  })
}

pub fn judge(score: F64, trials: [F64]) -> Verdict {
  if trials.all(trial => score > trial) { :convincing } else { :unconvincing }
}
