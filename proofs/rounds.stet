// Each round of `find_motifs` keeps the rules.

part of motif

// Whether just what these motifs mask is masked, and the search has gone as it does from the start.
spec fn is_ready_for_next(
  masking: Masking,
  rng: Rng,
  found: [Motif],
  dataset: Dataset,
  options: Options,
) -> Bool {
  masking.whole == dataset
    and is_left_by(masking.remaining, dataset, options, found)
    and if found.is_empty() {
      identical(masking, Masking(dataset)) and identical(rng, random.new(options.seed))
    } else {
      begin_with_first_motif(found, dataset, options)
    }
}

proof fn one_more_keeps_the_rules(
  earlier: [Motif],
  motif: Motif,
  remaining: Dataset,
  dataset: Dataset,
  options: Options,
) {
  require keep_the_rules(earlier, dataset, options),
    is_left_by(remaining, dataset, options, earlier)
  require is_found_in(motif, remaining, options), motif.sites.size >= 2
  require is_find_of_search(motif, remaining, options)
  require every score in motif.shuffled_scores { is_fair_trial(score, remaining, options) }
  claim keep_the_rules(earlier + [motif], dataset, options)

  masks_change_no_site(motif, remaining, dataset, options)
  one_more_fair_comparison(earlier, motif, remaining, dataset, options)
  open_sites_miss_copies(earlier, motif, remaining, dataset, options)

  // This is why sites never overlap: earlier ones are hidden, and a new one covers nothing hidden.
  prove every other in earlier { are_apart(other.sites, motif.sites) } by {
    open_sites_miss_masked(remaining, other.sites, motif.sites)
  }
}

// A site covers nothing hidden, so its codes are the same before any masking.
proof fn masks_change_no_site(
  motif: Motif,
  remaining: Dataset,
  dataset: Dataset,
  options: Options,
) {
  require is_found_in(motif, remaining, options), only_hides(dataset, remaining)
  claim is_found_in(motif, dataset, options)

  prove every site in motif.sites {
    every column in 0..options.width {
      code_in(dataset, site, column) == code_in(remaining, site, column)
    }
  }
}

// A run of unmasked positions in the dataset is an open window in what remains.
proof fn windows_carry_over(
  remaining: Dataset,
  dataset: Dataset,
  options: Options,
  motifs: [Motif],
) {
  require is_left_by(remaining, dataset, options, motifs)
  claim is_searchable(remaining, options.width) == (count_open(dataset, options, motifs) >= 2)

  prove every sequence, codes in remaining.sequences {
    has_window(codes, options.width) == has_open_run(dataset, options, motifs, sequence)
  }
}

// Adding a motif doesn't change what came before each earlier one.
proof fn one_more_fair_comparison(
  earlier: [Motif],
  motif: Motif,
  remaining: Dataset,
  dataset: Dataset,
  options: Options,
) {
  require are_compared_fairly(earlier, dataset, options)
  require is_left_by(remaining, dataset, options, earlier)
  require is_fair_comparison(motif, remaining, options)
  claim are_compared_fairly(earlier + [motif], dataset, options)
}

// If two sites overlapped, the later of their starts would be both hidden and open.
proof fn open_sites_miss_masked(remaining: Dataset, masked: [Site], open: [Site]) {
  require are_masked(remaining, masked), every site in open { is_open_site(remaining, site) }
  claim are_apart(masked, open)
}

proof fn open_sites_miss_copies(
  earlier: [Motif],
  motif: Motif,
  remaining: Dataset,
  dataset: Dataset,
  options: Options,
) {
  require avoid_masked_copies(earlier, dataset, options),
    is_left_by(remaining, dataset, options, earlier)
  require every site in motif.sites { is_open_site(remaining, site) }
  claim avoid_masked_copies(earlier + [motif], dataset, options)
}
