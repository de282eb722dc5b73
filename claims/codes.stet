// The terms of the claims about the codes that are searched, and what's masked in them.

part of motif

spec fn keep_the_rules(motifs: [Motif], dataset: Dataset, options: Options) -> Bool {
  never_overlap(motifs)
    and avoid_masked_copies(motifs, dataset, options)
    and are_compared_fairly(motifs, dataset, options)
    and every motif in motifs {
      is_found_in(motif, dataset, options) and motif.sites.size >= 2
    }
}

// This is like `count_with_room`, but about codes and not the caller's letters.
spec fn count_open(dataset: Dataset, options: Options, motifs: [Motif]) -> Int {
  range_list(0, dataset.sequences.size)
    .count(sequence => has_open_run(dataset, options, motifs, sequence))
}

spec fn has_open_run(dataset: Dataset, options: Options, motifs: [Motif], sequence: Int) -> Bool {
  dataset.sequences.get(sequence) is some(codes)
    and any start in 0..codes.size + 1 - options.width {
      every at in start..start + options.width {
        is_unmasked(dataset, options, motifs, sequence, at)
      }
    }
}

spec fn is_unmasked(
  dataset: Dataset,
  options: Options,
  motifs: [Motif],
  sequence: Int,
  at: Int,
) -> Bool {
  dataset.sequences[sequence][at] != hidden and every motif in motifs {
    not cover(motif.sites, sequence, at)
      and not masks_copy_over(dataset, motif, options, sequence, at)
  }
}

// These two are like `has_copy_over` and `avoid_earlier_copies`, but about codes.
spec fn masks_copy_over(
  dataset: Dataset,
  motif: Motif,
  options: Options,
  sequence: Int,
  at: Int,
) -> Bool {
  options.mask_within is some(within)
    and dataset.sequences.get(sequence) is some(codes)
    and is_in_copy(codes, dataset.partners, motif.counts, within, at)
}

spec fn avoid_masked_copies(motifs: [Motif], dataset: Dataset, options: Options) -> Bool {
  every later in 0..motifs.size {
    every earlier in 0..later {
      every site in motifs[later].sites {
        every at in site.start..site.end {
          not masks_copy_over(dataset, motifs[earlier], options, site.sequence, at)
        }
      }
    }
  }
}

// Whether `remaining` is the dataset, with just these motifs' sites and masked copies hidden too.
spec fn is_left_by(
  remaining: Dataset,
  dataset: Dataset,
  options: Options,
  motifs: [Motif],
) -> Bool {
  only_hides(dataset, remaining) and every sequence, codes in remaining.sequences {
    every at, code in codes {
      (code != hidden) == is_unmasked(dataset, options, motifs, sequence, at)
    }
  }
}

// Whether each motif was fairly compared, on just what the motifs before it left.
spec fn are_compared_fairly(motifs: [Motif], dataset: Dataset, options: Options) -> Bool {
  opaque
  every round, motif in motifs {
    any remaining: Dataset {
      is_left_by(remaining, dataset, options, motifs[..round])
        and is_fair_comparison(motif, remaining, options)
    }
  }
}

spec fn is_fair_comparison(motif: Motif, remaining: Dataset, options: Options) -> Bool {
  opaque
  is_find_of_search(motif, remaining, options)
    and every score in motif.shuffled_scores { is_fair_trial(score, remaining, options) }
}

// Whether `search` gets the motif's sites and score with exactly these options, from some seed.
spec fn is_find_of_search(motif: Motif, remaining: Dataset, options: Options) -> Bool {
  any seed: u64 {
    search(remaining, options, seed) is some(find)
      and find.sites == motif.sites
      and identical(find.score, motif.score)
  }
}

// This is like `is_faithful`, but about the masked codes and not the caller's letters.
spec fn is_found_in(motif: Motif, remaining: Dataset, options: Options) -> Bool {
  are_sites_in(remaining, options.width, motif.sites)
    and motif.symbols == options.alphabet.symbols
    and motif.shuffled_scores.size == options.trials
    and motif.words.size == motif.sites.size
    and (every index, word in motif.words {
      is_word_of(word, motif.sites[index], remaining, options)
    })
    and motif.counts.size == options.width
    and every column, counts in motif.counts {
      is_column_count(counts, remaining, motif.sites, column)
    }
}

spec fn is_word_of(word: Str, site: Site, dataset: Dataset, options: Options) -> Bool {
  word.size == options.width and every column in 0..options.width {
    code_in(dataset, site, column) is some(code)
      and options.alphabet.symbols.get(code) == word[column]
  }
}

// Whether the first of the motifs, or the lack of one, comes from a search with nothing masked.
spec fn begin_with_first_motif(motifs: [Motif], dataset: Dataset, options: Options) -> Bool {
  unmasked = Masking(dataset)
  first_motif(unmasked, options) returns _
    and identical(motifs.first(), first_motif(unmasked, options))
}

// A claim can't call `next_motif`, which edits its generator.
fn first_motif(unmasked: Masking, options: Options) -> Motif? {
  var rng = random.new(options.seed)
  next_motif(unmasked, options, edit rng)
}
