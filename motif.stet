// Finds an unknown short pattern that recurs imperfectly across many sequences, by Gibbs sampling,
// and checks it against shuffled data.

pub module

part proofs/copies, proofs/first, proofs/reports, proofs/turning

import random { Rng }
import ./src/alphabet { Partners, hidden, partners_of, spell }
import ./src/background
import ./src/copies { Banned, find_copies, is_in_copy, starts_copy }
import ./src/dataset { Dataset, encode, is_stray, stands_for }
import ./src/options { partners_for }
import ./src/search { are_sites_in, is_searchable, search }
import ./src/significance { beats, is_fair_trial, judge, shuffled_scores }
import ./src/sites {
  are_masked, code_in, commonest, count_column, cover, has_window, is_column_count,
  is_first_commonest, is_open_site, mask, one_per_sequence, only_hides, word_at,
}
import ./src/strands {
  as_written, is_mirror_of, is_report_of, is_standard_for, is_turned, reads_the_same, standardized,
}

// What to look for, and how hard. Only `width` has no default.
pub type Options = options.Options

// Both are Ints of at least 1.
pub type Positive = options.Positive
pub type Width = sites.Width

// An Int of at least 0.
pub type Mismatches = copies.Mismatches

// Either `:letters` or `:pairs`.
pub type Background = background.Background

// Either `:given` or `:both`.
pub type Strands = options.Strands

// One place where a motif lies, which is `sequences[site.sequence][site.start..site.end]`, read on
// `site.strand`.
pub type Site = sites.Site

// Either `:forward` or `:reverse`.
pub type Strand = sites.Strand

// Either `:convincing` or `:unconvincing`.
pub type Verdict = significance.Verdict

// Use one of the three below, or make your own with `Alphabet.new(symbols, unknown, partners)`.
pub type Alphabet = alphabet.Alphabet

pub const dna: Alphabet = alphabet.dna
pub const rna: Alphabet = alphabet.rna
pub const protein: Alphabet = alphabet.protein

pub type BadAlphabet = alphabet.BadAlphabet
pub type BadLetter = dataset.BadLetter
pub type NoPartners = options.NoPartners

pub type Motif {
  // The alphabet's symbols, in the order that each column counts them.
  pub readonly symbols: Text,
  // `counts[column][i]` is how many of the words have `symbols[i]` in that column.
  pub readonly counts: List<List<Int>>,
  // At most one for each sequence, in the sequences' order.
  pub readonly sites: List<Site>,
  // Each site's letters as read on its strand, in the alphabet's symbols and the sites' order.
  pub readonly words: List<Text>,
  // How much likelier these sites are than no sites at all, in bits. It can be negative.
  pub readonly score: F64,
  // The best score that the same search found in each shuffle of the same masked sequences.
  pub readonly shuffled_scores: List<F64>,
  // A motif convinces if it beat every one of those, by more than a millionth of a bit.
  pub readonly verdict: Verdict,
}
  claim every column in @counts { column.sum() == @sites.size }
  claim if @verdict is :convincing {
    every trial in @shuffled_scores { @score > trial }
  }
  // A lead that rounding could have made isn't a win, and any larger one is.
  claim (@verdict is :convincing) == every trial in @shuffled_scores { @score - trial > 1e-6 }

Motif is Equal

// Finds up to `options.motifs` motifs, masking each one's sites, and with `options.mask_within` its
// copies, before it looks for the next. It stops early only when fewer than two sequences have room
// for a site.
pub fn discover(sequences: [Text], options: Options) -> List<Motif> fails BadLetter | NoPartners {
  spec lacks_partners = options.strands is :both and partners_of(options.alphabet) is none

  claim (fails NoPartners) == lacks_partners
  claim succeeds
    == (not lacks_partners and every text in sequences {
      every letter in text.bytes { options.alphabet.allows(letter) }
    })

  claim if fails BadLetter(bad) { is_stray(bad, sequences, options.alphabet) }
  claim if succeeds { result.size <= options.motifs and never_overlap(result) }
  claim if succeeds { avoid_earlier_copies(result, sequences, options) }
  claim if succeeds {
    every motif in result {
      is_faithful(motif, sequences, options) and motif.sites.size >= 2
    }
  }

  claim if succeeds and result.size < options.motifs {
    count_with_room(sequences, options, result) < 2
  }

  claim if succeeds {
    any found: List<Motif> {
      any written: Dataset {
        any standard: Dataset {
          is_encoding_of(written, sequences, options)
            and is_standard_for(standard, written)
            and are_compared_fairly(found, standard, options)
            and are_reports_of(result, found, written)
        }
      }
    }
  }

  written = encode(sequences, options.alphabet, partners_for(options))

  // This is done once, before any masking. What a mask leaves of a sequence may read the same on
  // both strands, and then it no longer tells one end from the other.
  standard = standardized(written)
  found = find_motifs(standard, options)
  reported = found.map(motif => report(motif, written))
  proof rules_carry_over(reported, found, standard, written, sequences, options)
  reported
}

fn report(found: Motif, written: Dataset) -> Motif {
  claim is_motif_report(result, found, written)

  Motif { ..found, sites: found.sites.map(site => as_written(site, written)) }
}

fn find_motifs(dataset: Dataset, options: Options) -> List<Motif> {
  claim result.size <= options.motifs and never_overlap(result)
  claim avoid_masked_copies(result, dataset, options)
  claim every motif in result {
    is_found_in(motif, dataset, options) and motif.sites.size >= 2
  }

  claim if result.size < options.motifs { count_open(dataset, options, result) < 2 }
  claim are_compared_fairly(result, dataset, options)
  claim first_motif(dataset, Banned(dataset), options) returns _
    and identical(result.first(), first_motif(dataset, Banned(dataset), options))

  var remaining = copy dataset, banned = Banned(dataset)
  var found = List<Motif>(), rng = random.new(options.seed)
  for round in 0..options.motifs {
    invariant found.size == round and never_overlap(found)

    // This is why sites never overlap: earlier ones are hidden, and a new one covers nothing
    // hidden.
    invariant every earlier in found { are_masked(remaining, earlier.sites) }
    invariant is_left_by(remaining, dataset, options, found)
    invariant avoid_masked_copies(found, dataset, options)
    invariant are_compared_fairly(found, dataset, options)
    invariant if round == 0 {
      remaining == dataset
        and banned == Banned(dataset)
        and identical(rng, random.new(options.seed))
    } else {
      first_motif(dataset, Banned(dataset), options) returns _
        and identical(found.first(), first_motif(dataset, Banned(dataset), options))
    }

    invariant every earlier in found {
      is_found_in(earlier, dataset, options) and earlier.sites.size >= 2
    }

    proof windows_carry_over(remaining, dataset, options, found)
    motif = next_motif(remaining, banned, options, edit rng) else break
    proof masks_change_no_site(motif, remaining, dataset, options)
    prove every earlier in found { are_apart(earlier.sites, motif.sites) } by {
      open_sites_miss_masked(remaining, earlier.sites, motif.sites)
    }

    proof one_more_fair_comparison(found, motif, remaining, dataset, options)
    proof open_sites_miss_copies(found, motif, remaining, dataset, options)
    mask(edit remaining, motif.sites)
    if options.mask_within is some(within) {
      // A copy may overlap what's masked already, so this reads the whole dataset.
      mask(edit remaining, find_copies(dataset, motif.counts, within))
      banned.add(motif.counts, within)
    }

    found.push(motif)
  }

  found
}

fn next_motif(remaining: Dataset, banned: Banned, options: Options, edit rng: Rng) -> Motif? {
  claim (result is not none) == is_searchable(remaining, options.width)
  claim if result is some(motif) {
    is_found_in(motif, remaining, options) and motif.sites.size >= 2
  }

  claim if result is some(motif) {
    is_find_of_search(motif, remaining, options)
      and every score in motif.shuffled_scores { is_fair_trial(score, remaining, options) }
  }

  find = try search(remaining, options, rng.next())
  trials = shuffled_scores(remaining, banned, options, rng.next())
  Motif {
    symbols: options.alphabet.symbols,
    counts: List.filled_by(options.width, column => count_column(remaining, find.sites, column)),
    words: find.sites.map(site => spell_site(site, remaining, options)),
    sites: find.sites,
    score: find.score,
    verdict: judge(find.score, trials),
    shuffled_scores: trials,
  }
}

fn spell_site(site: Site, dataset: Dataset, options: Options) -> Text {
  claim if site.end == site.start + options.width { is_word_of(result, site, dataset, options) }

  spell(options.alphabet, word_at(dataset, site))
}

// The commonest symbol of each column. A tie goes to the symbol that's first in the alphabet.
pub fn Motif.consensus(self) -> Text {
  claim result.size == @counts.size
  claim every at, column in @counts {
    any symbol in 0..@symbols.size {
      result[at] == @symbols[symbol] and is_first_commonest(column, symbol)
    }
  }

  var text = ""
  for column in @counts { text.push(@symbols[commonest(column)]) }
  text
}

// Estimates the chance that data with no motif would score this well. The real data counts as one
// more trial, so this is never below 1 / (trials + 1).
pub fn Motif.p_value(self) -> F64 {
  as_good = @shuffled_scores.count(trial => not beats(@score, trial))
  F64(as_good + 1) / F64(@shuffled_scores.size + 1)
}

// The claims above are written in terms of these definitions.

spec fn is_faithful(motif: Motif, sequences: [Text], options: Options) -> Bool {
  lie_inside(motif.sites, sequences, options.width)
    and motif.symbols == options.alphabet.symbols
    and (every site in motif.sites {
      if site.strand is :reverse { may_be_reverse(site, sequences, options) }
    })
    and are_words_of(motif.words, motif.sites, sequences, options)
    and are_counts_of(motif.counts, motif.sites, sequences, options)
    and motif.shuffled_scores.size == options.trials
}

spec fn lie_inside(reported: [Site], sequences: [Text], width: Int) -> Bool {
  one_per_sequence(reported) and every site in reported {
    site.sequence < sequences.size
      and site.end == site.start + width
      and site.end <= sequences[site.sequence].size
  }
}

// That takes both strands, and letters that read differently on them.
spec fn may_be_reverse(site: Site, sequences: [Text], options: Options) -> Bool {
  forward = Site { ..site, strand: :forward }
  options.strands is :both and any column in 0..options.width {
    symbol_at(sequences, options.alphabet, site, column)
      != symbol_at(sequences, options.alphabet, forward, column)
  }
}

spec fn are_words_of(words: [Text], reported: [Site], sequences: [Text], options: Options) -> Bool {
  words.size == reported.size and every index, word in words {
    word.size == options.width and every column in 0..options.width {
      symbol_at(sequences, options.alphabet, reported[index], column) is some(symbol)
        and options.alphabet.symbols.get(symbol) == word[column]
    }
  }
}

spec fn are_counts_of(
  counts: [List<Int>],
  reported: [Site],
  sequences: [Text],
  options: Options,
) -> Bool {
  counts.size == options.width and every column, column_counts in counts {
    column_counts.size == options.alphabet.symbols.size and every symbol, count in column_counts {
      count
        == reported.count(site => symbol_at(sequences, options.alphabet, site, column) == symbol)
    }
  }
}

spec fn symbol_at(sequences: [Text], letters: Alphabet, site: Site, column: Int) -> Int? {
  text = try sequences.get(site.sequence)
  if site.strand is :forward { return letters.index_of(try text.get(site.start + column)) }
  partner_of(try text.get(site.end - 1 - column), letters)
}

spec fn partner_of(letter: u8, letters: Alphabet) -> Int? {
  Int(try (try partners_of(letters)).codes.get(try letters.index_of(letter)))
}

spec fn never_overlap(motifs: [Motif]) -> Bool {
  every later in 0..motifs.size {
    every earlier in 0..later { are_apart(motifs[earlier].sites, motifs[later].sites) }
  }
}

spec fn are_apart(these: [Site], those: [Site]) -> Bool {
  every a in these {
    every b in those {
      a.sequence != b.sequence or min(a.end, b.end) <= max(a.start, b.start)
    }
  }
}

spec fn avoid_earlier_copies(motifs: [Motif], sequences: [Text], options: Options) -> Bool {
  every later in 0..motifs.size {
    every earlier in 0..later {
      every site in motifs[later].sites {
        sequences.get(site.sequence) is some(text) and every at in site.start..site.end {
          not has_copy_over(text, motifs[earlier], options, at)
        }
      }
    }
  }
}

spec fn has_copy_over(text: Str, motif: Motif, options: Options, at: Int) -> Bool {
  opaque
  any start in at + 1 - options.width..at + 1 { has_copy_at(text, motif, options, start) }
}

// Nothing counts as a copy without `mask_within`.
spec fn has_copy_at(text: Str, motif: Motif, options: Options, start: Int) -> Bool {
  within = options.mask_within else return false
  letters = options.alphabet
  end = start + options.width
  columns = range_list(0, options.width)
  0 <= start
    and end <= text.size
    and (every at in start..end { letters.index_of(text[at]) is not none })
    and (columns.count(column => differs(motif, column, letters.index_of(text[start + column])))
        <= within
      or (options.strands is :both
        and columns.count(
          column => differs(motif, column, partner_of(text[end - 1 - column], letters))
        ) <= within))
}

// Whether the consensus has some other symbol in this column.
spec fn differs(motif: Motif, column: Int, symbol: Int?) -> Bool {
  not (motif.counts.get(column) is some(counts)
    and symbol is some(index)
    and is_first_commonest(counts, index))
}

// How many sequences could take one more site, beside these motifs' sites and masked copies.
spec fn count_with_room(sequences: [Text], options: Options, motifs: [Motif]) -> Int {
  range_list(0, sequences.size).count(sequence => has_room(sequences, options, motifs, sequence))
}

spec fn has_room(sequences: [Text], options: Options, motifs: [Motif], sequence: Int) -> Bool {
  sequences.get(sequence) is some(text) and any start in 0..text.size + 1 - options.width {
    every at in start..start + options.width { is_free(text, options, motifs, sequence, at) }
  }
}

// Whether the letter at this position is one of the symbols, and isn't in any motif's site or
// masked copy.
spec fn is_free(text: Str, options: Options, motifs: [Motif], sequence: Int, at: Int) -> Bool {
  options.alphabet.index_of(text[at]) is not none and every motif in motifs {
    not cover(motif.sites, sequence, at) and not has_copy_over(text, motif, options, at)
  }
}

// Whether the dataset is the caller's sequences, with just their ambiguous letters hidden, and has
// the alphabet's partners just if both strands were asked for.
spec fn is_encoding_of(written: Dataset, sequences: [Text], options: Options) -> Bool {
  stands_for(written, sequences, options.alphabet)
    and written.partners
      == (if options.strands is :both { partners_of(options.alphabet) } else { none })
    and every sequence, codes in written.sequences {
      every at, code in codes {
        (code == hidden) == (options.alphabet.index_of(sequences[sequence][at]) is none)
      }
    }
}

spec fn are_reports_of(reported: [Motif], found: [Motif], written: Dataset) -> Bool {
  reported.size == found.size
    and every round, motif in reported { is_motif_report(motif, found[round], written) }
}

spec fn is_motif_report(motif: Motif, found: Motif, written: Dataset) -> Bool {
  differ_only_in_sites(motif, found)
    and every index, site in motif.sites { is_report_of(site, found.sites[index], written) }
}

spec fn differ_only_in_sites(a: Motif, b: Motif) -> Bool {
  a.symbols == b.symbols
    and a.counts == b.counts
    and a.sites.size == b.sites.size
    and a.words == b.words
    and identical(a.score, b.score)
    and identical(a.shuffled_scores, b.shuffled_scores)
    and a.verdict == b.verdict
}

// This is like `count_with_room`, but about codes and not the caller's letters.
spec fn count_open(dataset: Dataset, options: Options, motifs: [Motif]) -> Int {
  range_list(0, dataset.sequences.size)
    .count(sequence => has_open_run(dataset, options, motifs, sequence))
}

spec fn has_open_run(dataset: Dataset, options: Options, motifs: [Motif], sequence: Int) -> Bool {
  dataset.sequences.get(sequence) is some(codes)
    and any start in 0..codes.size + 1 - options.width {
      every at in start..start + options.width {
        is_unmasked(dataset, options, motifs, sequence, at)
      }
    }
}

spec fn is_unmasked(
  dataset: Dataset,
  options: Options,
  motifs: [Motif],
  sequence: Int,
  at: Int,
) -> Bool {
  dataset.sequences[sequence][at] != hidden and every motif in motifs {
    not cover(motif.sites, sequence, at)
      and not masks_copy_over(dataset, motif, options, sequence, at)
  }
}

// These two are like `has_copy_over` and `avoid_earlier_copies`, but about codes.
spec fn masks_copy_over(
  dataset: Dataset,
  motif: Motif,
  options: Options,
  sequence: Int,
  at: Int,
) -> Bool {
  options.mask_within is some(within)
    and dataset.sequences.get(sequence) is some(codes)
    and is_in_copy(codes, dataset.partners, motif.counts, within, at)
}

spec fn avoid_masked_copies(motifs: [Motif], dataset: Dataset, options: Options) -> Bool {
  every later in 0..motifs.size {
    every earlier in 0..later {
      every site in motifs[later].sites {
        every at in site.start..site.end {
          not masks_copy_over(dataset, motifs[earlier], options, site.sequence, at)
        }
      }
    }
  }
}

// Whether `remaining` is the dataset, with just these motifs' sites and masked copies hidden too.
spec fn is_left_by(
  remaining: Dataset,
  dataset: Dataset,
  options: Options,
  motifs: [Motif],
) -> Bool {
  only_hides(dataset, remaining) and every sequence, codes in remaining.sequences {
    every at, code in codes {
      (code != hidden) == is_unmasked(dataset, options, motifs, sequence, at)
    }
  }
}

// Whether each motif was fairly compared, on just what the motifs before it left.
spec fn are_compared_fairly(motifs: [Motif], dataset: Dataset, options: Options) -> Bool {
  opaque
  every round, motif in motifs {
    any remaining: Dataset {
      is_left_by(remaining, dataset, options, motifs[..round])
        and is_fair_comparison(motif, remaining, options)
    }
  }
}

spec fn is_fair_comparison(motif: Motif, remaining: Dataset, options: Options) -> Bool {
  opaque
  is_find_of_search(motif, remaining, options)
    and every score in motif.shuffled_scores { is_fair_trial(score, remaining, options) }
}

// Whether `search` gets the motif's sites and score with exactly these options, from some seed.
spec fn is_find_of_search(motif: Motif, remaining: Dataset, options: Options) -> Bool {
  any seed: u64 {
    search(remaining, options, seed) is some(find)
      and find.sites == motif.sites
      and identical(find.score, motif.score)
  }
}

// This is like `is_faithful`, but about the masked codes and not the caller's letters.
spec fn is_found_in(motif: Motif, remaining: Dataset, options: Options) -> Bool {
  are_sites_in(remaining, options.width, motif.sites)
    and motif.symbols == options.alphabet.symbols
    and motif.shuffled_scores.size == options.trials
    and motif.words.size == motif.sites.size
    and (every index, word in motif.words {
      is_word_of(word, motif.sites[index], remaining, options)
    })
    and motif.counts.size == options.width
    and every column, counts in motif.counts {
      is_column_count(counts, remaining, motif.sites, column)
    }
}

spec fn is_word_of(word: Str, site: Site, dataset: Dataset, options: Options) -> Bool {
  word.size == options.width and every column in 0..options.width {
    code_in(dataset, site, column) is some(code)
      and options.alphabet.symbols.get(code) == word[column]
  }
}

// A site covers nothing hidden, so its codes are the same before any masking.
proof fn masks_change_no_site(
  motif: Motif,
  remaining: Dataset,
  dataset: Dataset,
  options: Options,
) {
  require is_found_in(motif, remaining, options), only_hides(dataset, remaining)
  claim is_found_in(motif, dataset, options)

  prove every site in motif.sites {
    every column in 0..options.width {
      code_in(dataset, site, column) == code_in(remaining, site, column)
    }
  }
}

// A run of unmasked positions in the dataset is an open window in what remains.
proof fn windows_carry_over(
  remaining: Dataset,
  dataset: Dataset,
  options: Options,
  motifs: [Motif],
) {
  require is_left_by(remaining, dataset, options, motifs)
  claim is_searchable(remaining, options.width) == (count_open(dataset, options, motifs) >= 2)

  prove every sequence, codes in remaining.sequences {
    has_window(codes, options.width) == has_open_run(dataset, options, motifs, sequence)
  }
}

// Adding a motif doesn't change what came before each earlier one.
proof fn one_more_fair_comparison(
  earlier: [Motif],
  motif: Motif,
  remaining: Dataset,
  dataset: Dataset,
  options: Options,
) {
  require are_compared_fairly(earlier, dataset, options)
  require is_left_by(remaining, dataset, options, earlier)
  require is_fair_comparison(motif, remaining, options)
  claim are_compared_fairly(earlier + [motif], dataset, options)
}

// If two sites overlapped, the later of their starts would be both hidden and open.
proof fn open_sites_miss_masked(remaining: Dataset, masked: [Site], open: [Site]) {
  require are_masked(remaining, masked), every site in open { is_open_site(remaining, site) }
  claim are_apart(masked, open)
}
