// Finds an unknown short pattern that recurs imperfectly across many sequences, by Gibbs sampling,
// and checks it against shuffled data.

pub module

import random
import ./src/alphabet
import ./src/background
import ./src/dataset { encode }
import ./src/options
import ./src/search { search }
import ./src/significance { judge, shuffled_scores }
import ./src/sites { count_column, mask }

// What to look for, and how hard. Only `width` has no default.
pub type Options = options.Options

// Both are Ints of at least 1.
pub type Positive = options.Positive
pub type Width = sites.Width

// Either `:letters` or `:pairs`.
pub type Background = background.Background

// One copy of a motif, which is `sequences[site.sequence][site.start..site.end]`.
pub type Site = sites.Site

// Either `:convincing` or `:unconvincing`.
pub type Verdict = significance.Verdict

// Use one of the three below, or make your own with `Alphabet.new(symbols, unknown)`.
pub type Alphabet = alphabet.Alphabet

pub const dna: Alphabet = alphabet.dna
pub const rna: Alphabet = alphabet.rna
pub const protein: Alphabet = alphabet.protein

pub type BadAlphabet = alphabet.BadAlphabet
pub type BadLetter = dataset.BadLetter

pub type Motif {
  // The alphabet's symbols, in the order that each column counts them.
  pub readonly symbols: Text,
  // `counts[column][i]` is how many of the sites have `symbols[i]` in that column.
  pub readonly counts: List<List<Int>>,
  // At most one for each sequence, in the sequences' order.
  pub readonly sites: List<Site>,
  // How much likelier these sites are than no sites at all, in bits. It can be negative.
  pub readonly score: F64,
  // The best score that the same search found in each shuffle of the same masked sequences.
  pub readonly shuffled_scores: List<F64>,
  // A motif convinces if it beat every one of those.
  pub readonly verdict: Verdict,
}

Motif is Equal

// Finds up to `options.motifs` motifs, masking each one's sites before it looks for the next. It
// stops early only when fewer than two sequences have room for a site.
pub fn discover(sequences: [Text], options: Options) -> List<Motif> fails BadLetter {
  var remaining = encode(sequences, options.alphabet)
  var found = List<Motif>(), rng = random.new(options.seed)
  for _ in 0..options.motifs {
    find = search(remaining, options, rng.next()) else break
    trials = shuffled_scores(remaining, options, rng.next())
    found.push(Motif {
      symbols: options.alphabet.symbols,
      counts: List.filled_by(options.width, column => count_column(remaining, find.sites, column)),
      sites: find.sites,
      score: find.score,
      verdict: judge(find.score, trials),
      shuffled_scores: trials,
    })

    mask(edit remaining, find.sites)
  }

  found
}

// The commonest symbol of each column. A tie goes to the symbol that's first in the alphabet.
pub fn Motif.consensus(self) -> Text {
  var text = ""
  for column in @counts {
    commonest = column.find_max_by(count => count) else panic("an alphabet has a symbol")
    text.push(@symbols[commonest])
  }

  text
}

// Estimates the chance that data with no motif would score this well. The real data counts as one
// more trial, so this is never below 1 / (trials + 1).
pub fn Motif.p_value(self) -> F64 {
  as_good = @shuffled_scores.count(score => score >= @score)
  F64(as_good + 1) / F64(@shuffled_scores.size + 1)
}
