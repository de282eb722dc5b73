// Compares a find with what the same search turns up in shuffled data.

import parallel
import random
import ./dataset { Dataset }
import ./masking { Masking }
import ./options { Options, background_for }
import ./search { search }
import ./shuffle { is_shuffle_of, shuffled }

pub type Verdict = convincing | unconvincing

// Returns the best score in each shuffled trial. A trial has to get the very search that the real
// data does, since a cheaper one would make noise look convincing.
pub fn shuffled_scores(masking: Masking, options: Options, seed: u64) -> List<F64> {
  claim result.size == options.trials
  claim every score in result { is_fair_trial(score, masking.remaining, options) }

  parallel.filled_by(options.trials, trial => trial_score(masking, options, seed, trial))
}

fn trial_score(masking: Masking, options: Options, seed: u64, trial: Int) -> F64 {
  claim is_fair_trial(result, masking.remaining, options)
  claim before shuffled(_, background, _) { background == background_for(options) }

  var rng = random.stream(seed, trial)
  control = shuffled(masking, background_for(options), edit rng)
  find = search(control, options, rng.next()) else panic("a shuffle keeps every window")
  find.score
}

// Whether the score comes from searching a shuffle of the dataset, with exactly these options.
pub spec fn is_fair_trial(score: F64, dataset: Dataset, options: Options) -> Bool {
  any control: Dataset {
    is_shuffle_of(control, dataset) and any seed: u64 {
      search(control, options, seed) is some(find) and identical(find.score, score)
    }
  }
}

pub fn judge(score: F64, trials: [F64]) -> Verdict {
  if trials.all(trial => beats(score, trial)) { :convincing } else { :unconvincing }
}

// Scores that should be equal can differ by rounding, as when two finds have the same columns in
// another order. So a lead of up to this many bits is a tie.
const tie_margin = 1e-6

pub fn beats(score: F64, trial: F64) -> Bool {
  claim if result { score > trial }

  score - trial > tie_margin
}
