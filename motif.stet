// Finds an unknown short pattern that recurs imperfectly across many sequences, by Gibbs sampling,
// and checks it against shuffled data.

pub module

part src/rounds

// claims/ defines the terms that the claims below use, and proofs/ has their lemmas.
part claims/codes, claims/letters, claims/reports
part proofs/copies, proofs/first, proofs/reports, proofs/rounds, proofs/turning

import random { Rng }
import ./src/alphabet { Partners, hidden, partners_of, spell }
import ./src/background
import ./src/copies { is_in_copy, starts_copy }
import ./src/dataset { Dataset, encode, is_stray, stands_for }
import ./src/masking { Masking, are_masked, only_hides }
import ./src/options { partners_for }
import ./src/search { are_sites_in, is_searchable, search }
import ./src/significance { beats, is_fair_trial, judge, shuffled_scores }
import ./src/sites {
  code_in, commonest, count_column, cover, has_window, is_column_count, is_first_commonest,
  is_open_site, one_per_sequence, word_at,
}
import ./src/strands {
  as_written, is_mirror_of, is_report_of, is_standard_for, is_turned, reads_the_same, standardized,
}

// What to look for, and how hard. Only `width` has no default.
pub type Options = options.Options

// Both are Ints of at least 1.
pub type Positive = options.Positive
pub type Width = sites.Width

// An Int of at least 0.
pub type Mismatches = copies.Mismatches

// Either `:letters` or `:pairs`.
pub type Background = background.Background

// Either `:given` or `:both`.
pub type Strands = options.Strands

// One place where a motif lies, which is `sequences[site.sequence][site.start..site.end]`, read on
// `site.strand`.
pub type Site = sites.Site

// Either `:forward` or `:reverse`.
pub type Strand = sites.Strand

// Either `:convincing` or `:unconvincing`.
pub type Verdict = significance.Verdict

// Use one of the three below, or make your own with `Alphabet.new(symbols, unknown, partners)`.
pub type Alphabet = alphabet.Alphabet

pub const dna: Alphabet = alphabet.dna
pub const rna: Alphabet = alphabet.rna
pub const protein: Alphabet = alphabet.protein

pub type BadAlphabet = alphabet.BadAlphabet
pub type BadLetter = dataset.BadLetter
pub type NoPartners = options.NoPartners

pub type Motif {
  // The alphabet's symbols, in the order that each column counts them.
  pub readonly symbols: Text,
  // `counts[column][i]` is how many of the words have `symbols[i]` in that column.
  pub readonly counts: List<List<Int>>,
  // At most one for each sequence, in the sequences' order.
  pub readonly sites: List<Site>,
  // Each site's letters as read on its strand, in the alphabet's symbols and the sites' order.
  pub readonly words: List<Text>,
  // How much likelier these sites are than no sites at all, in bits. It can be negative.
  pub readonly score: F64,
  // The best score that the same search found in each shuffle of the same masked sequences.
  pub readonly shuffled_scores: List<F64>,
  // A motif convinces if it beat every one of those, by more than a millionth of a bit.
  pub readonly verdict: Verdict,
}
  claim every column in @counts { column.sum() == @sites.size }
  // A lead that rounding could have made isn't a win, and any larger one is.
  claim (@verdict is :convincing) == every trial in @shuffled_scores { @score - trial > 1e-6 }

Motif is Equal

// Finds up to `options.motifs` motifs, masking each one's sites, and with `options.mask_within` its
// copies, before it looks for the next. It stops early only when fewer than two sequences have room
// for a site.
pub fn discover(sequences: [Text], options: Options) -> List<Motif> fails BadLetter | NoPartners {
  spec lacks_partners = options.strands is :both and partners_of(options.alphabet) is none

  claim (fails NoPartners) == lacks_partners
  claim succeeds
    == (not lacks_partners and every text in sequences {
      every letter in text.bytes { options.alphabet.allows(letter) }
    })

  claim if fails BadLetter(bad) { is_stray(bad, sequences, options.alphabet) }
  claim if succeeds { result.size <= options.motifs and never_overlap(result) }
  claim if succeeds { avoid_earlier_copies(result, sequences, options) }
  claim if succeeds {
    every motif in result {
      is_faithful(motif, sequences, options) and motif.sites.size >= 2
    }
  }

  claim if succeeds and result.size < options.motifs {
    count_with_room(sequences, options, result) < 2
  }

  claim if succeeds {
    any found: List<Motif> {
      any written: Dataset {
        any standard: Dataset {
          is_encoding_of(written, sequences, options)
            and is_standard_for(standard, written)
            and are_compared_fairly(found, standard, options)
            and are_reports_of(result, found, written)
        }
      }
    }
  }

  written = encode(sequences, options.alphabet, partners_for(options))

  // This is done once, before any masking. What a mask leaves of a sequence may read the same on
  // both strands, and then it no longer tells one end from the other.
  standard = standardized(written)
  found = find_motifs(standard, options)
  reported = found.map(motif => report(motif, written))
  proof rules_carry_over(reported, found, standard, written, sequences, options)
  reported
}

// The commonest symbol of each column. A tie goes to the symbol that's first in the alphabet.
pub fn Motif.consensus(self) -> Text {
  claim result.size == @counts.size
  claim every at, column in @counts {
    any symbol in 0..@symbols.size {
      result[at] == @symbols[symbol] and is_first_commonest(column, symbol)
    }
  }

  var text = ""
  for column in @counts { text.push(@symbols[commonest(column)]) }
  text
}

// Estimates the chance that data with no motif would score this well. The real data counts as one
// more trial, so this is never below 1 / (trials + 1).
pub fn Motif.p_value(self) -> F64 {
  as_good = @shuffled_scores.count(trial => not beats(@score, trial))
  F64(as_good + 1) / F64(@shuffled_scores.size + 1)
}
