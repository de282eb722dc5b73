// What the sequences would look like with no motif in them.

import ./alphabet { Partners }
import ./dataset { Dataset, stretches }

// With `letters`, each symbol is drawn by itself. With `pairs`, it depends on the one before it, as
// in a first-order Markov chain, so that runs such as AAAA or CACA are no surprise.
pub type Background = letters | pairs

pub type Model {
  // Each symbol's share of the data. None is 0.
  pub readonly frequencies: List<F64>,
  log_first: List<F64>,
  log_next: List<List<F64>>,  // By the previous symbol, and then by the next.
  partners: Partners?,
}

// In a small dataset, many of the copies of a pair can be the motif's own, and a model that learned
// those would explain the motif away. So a pair is expected to be within about 14% (one over the
// root of this) of what its letters predict, until plenty of data says otherwise.
const pair_smoothing = 50.0

// Fits a model to the positions that aren't hidden. A dataset with partners has to have its
// strands laid end to end already.
pub fn fit(dataset: Dataset, background: Background) -> Model {
  symbol_count = dataset.symbol_count
  var singles = List.filled(symbol_count, 0)
  var pairs = List.filled(symbol_count, singles)
  for codes in dataset.sequences {
    for stretch in stretches(codes) {
      for at in stretch.start..stretch.end { singles[codes[at]] += 1 }
      for at in stretch.start + 1..stretch.end { pairs[codes[at - 1]][codes[at]] += 1 }
    }
  }

  frequencies = smoothed(singles, List.filled(symbol_count, 1.0 / F64(symbol_count)), 1.0)
  log_first = logs(frequencies)
  log_next = match background {
    :letters => List.filled(symbol_count, log_first)
    :pairs => pairs.map(followers => logs(smoothed(followers, frequencies, pair_smoothing)))
  }

  Model { frequencies, log_first, log_next, partners: dataset.partners }
}

// Turns counts into probabilities. It adds `per_symbol` made-up observations for each symbol, and
// shares them out by `prior`, so that nothing is impossible.
fn smoothed(counts: [Int], prior: [F64], per_symbol: F64) -> List<F64> {
  added = per_symbol * F64(counts.size)
  total = F64(counts.sum()) + added
  List.filled_by(counts.size, symbol => (F64(counts[symbol]) + added * prior[symbol]) / total)
}

fn logs(probabilities: [F64]) -> List<F64> { probabilities.map(probability => probability.ln()) }

// The natural log of the chance that the background spells this word. A chain of pairs can give a
// word and its reverse complement different chances, so on both strands they each get the mean.
pub fn Model.log_probability(self, word: [u8]) -> F64 {
  require word.size >= 1, every code in word { code < @frequencies.size }

  forward = @log_chain(word)
  partners = @partners else return forward
  log_mean(forward, @log_chain(partners.reverse_complement(word)))
}

// ln((e^a + e^b) / 2), even where those powers are too small for a float.
fn log_mean(a: F64, b: F64) -> F64 { max(a, b) + ((1.0 + (-(a - b).abs()).exp()) / 2.0).ln() }

fn Model.log_chain(self, word: [u8]) -> F64 {
  var total = @log_first[word[0]]
  for at in 1..word.size { total += @log_next[word[at - 1]][word[at]] }
  total
}
