// What the sequences would look like with no motif in them.

import ./alphabet { Partners, hidden }
import ./dataset { stretches }
import ./layout { Layout }

// With `letters`, each symbol is drawn by itself. With `pairs`, it depends on the one before it, as
// in a first-order Markov chain, so that runs such as AAAA or CACA are no surprise.
pub type Background = letters | pairs

pub type Model {
  // Each symbol's share of all the data. None is 0.
  pub readonly frequencies: List<F64>,
  // One for each sequence.
  compositions: List<Composition>,
  // How much commoner each pair is than the compositions predict, by the previous symbol and then
  // by the next.
  log_lifts: List<List<F64>>,
  partners: Partners?,
}

// In a sequence, a symbol's chance of coming next is in proportion to its share times the pair's
// lift. `log_totals` has what those add up to after each symbol.
data Composition { log_shares: List<F64>, log_totals: List<F64> }

// In a small dataset, many of a pair's occurrences can be the motif's own, and a model that learned
// those would explain the motif away. So a pair is expected to be within about 14% (one over the
// root of this) of what its letters predict, until plenty of data says otherwise.
const pair_smoothing = 50.0

// Fits each sequence's model to the positions that aren't hidden. On both strands, that takes in
// its reverse complement too.
pub fn fit(layout: Layout, background: Background) -> Model {
  symbol_count = layout.symbol_count
  counts = layout.rows.map(codes => count_symbols(codes, symbol_count))
  pooled = List.filled_by(symbol_count, symbol => counts.sum(own => own[symbol]))
  total = F64(pooled.sum() + symbol_count)
  frequencies = pooled.map(count => F64(count + 1) / total)

  weight = unevenness(counts, frequencies)
  shares = counts.map(own => own_shares(own, frequencies, weight))
  lifts = match background {
    :letters => List.filled(symbol_count, List.filled(symbol_count, 1.0))
    :pairs => pair_lifts(layout, frequencies, shares)
  }

  Model {
    frequencies,
    compositions: shares.map(own => Composition(own, lifts)),
    log_lifts: lifts.map(row => logs(row)),
    partners: layout.partners,
  }
}

fn count_symbols(codes: [u8], symbol_count: Size) -> List<Int> {
  var counts = List.filled(symbol_count, 0)
  for code in codes {
    if code != hidden { counts[code] += 1 }
  }

  counts
}

// How much more the sequences differ in composition than chance would make them. It's the excess of
// chi-squared, scaled so that it's about 1 if each sequence has just one symbol. Sequences that
// differ no more than chance get 0, and so share one background, which can't learn their sites.
fn unevenness(counts: [List<Int>], frequencies: [F64]) -> F64 {
  freedom = F64(frequencies.size - 1)
  var excess = 0.0, scale = 0.0
  for own in counts {
    size = F64(own.sum())
    if size == 0.0 { continue }
    for symbol, count in own {
      expected = size * frequencies[symbol]
      excess += (F64(count) - expected).powi(2) / expected
    }

    excess -= freedom
    scale += size * freedom
  }

  if excess > 0.0 { excess / scale } else { 0.0 }
}

// Mixes all the data's frequencies with one sequence's symbols, each of which has this weight.
fn own_shares(counts: [Int], frequencies: [F64], weight: F64) -> List<F64> {
  total = 1.0 + weight * F64(counts.sum())
  List.filled_by(
    counts.size,
    symbol => (frequencies[symbol] + weight * F64(counts[symbol])) / total,
  )
}

// A pair is expected by its own sequence's shares. Going by all the data's, G would seem to attract
// C just because both are common in the same sequences.
fn pair_lifts(layout: Layout, frequencies: [F64], shares: [List<F64>]) -> List<List<F64>> {
  size = frequencies.size
  made_up = frequencies.map(frequency => pair_smoothing * F64(size) * frequency)
  var seen = List.filled(size, made_up), expected = List.filled(size, made_up)
  for sequence, codes in layout.rows {
    var followed = List.filled(size, 0.0)
    for stretch in stretches(codes) {
      for at in stretch.start + 1..stretch.end {
        seen[codes[at - 1]][codes[at]] += 1.0
        followed[codes[at - 1]] += 1.0
      }
    }

    for previous, times in followed {
      for next, share in shares[sequence] { expected[previous][next] += times * share }
    }
  }

  List.filled_by(size, previous => {
    List.filled_by(size, next => seen[previous][next] / expected[previous][next])
  })
}

fn Composition.new(shares: [F64], lifts: [List<F64>]) -> Composition {
  var totals = List.filled(lifts.size, 0.0)
  for previous, row in lifts {
    for next, lift in row { totals[previous] += shares[next] * lift }
  }

  Composition { log_shares: logs(shares), log_totals: logs(totals) }
}

fn logs(values: [F64]) -> List<F64> { values.map(value => value.ln()) }

// The natural log of the chance that a sequence's background spells this word. A chain of pairs can
// give a word and its reverse complement different chances, so on both strands they each get the
// mean.
pub fn Model.log_probability(self, sequence: Size, word: [u8]) -> F64 {
  require word.size >= 1, every code in word { code < @frequencies.size }

  own = @compositions[sequence]
  forward = @log_chain(own, word)
  partners = @partners else return forward
  log_mean(forward, @log_chain(own, partners.reverse_complement(word)))
}

// ln((e^a + e^b) / 2), even where those powers are too small for a float.
fn log_mean(a: F64, b: F64) -> F64 { max(a, b) + ((1.0 + (-(a - b).abs()).exp()) / 2.0).ln() }

fn Model.log_chain(self, own: Composition, word: [u8]) -> F64 {
  var total = own.log_shares[word[0]]
  for at in 1..word.size {
    (previous, next) = (word[at - 1], word[at])
    total += own.log_shares[next] + @log_lifts[previous][next] - own.log_totals[previous]
  }

  total
}
