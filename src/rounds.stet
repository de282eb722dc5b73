// The work behind `discover`: one round for each motif, and then its report to the caller.

part of motif

fn find_motifs(dataset: Dataset, options: Options) -> List<Motif> {
  claim result.size <= options.motifs and keep_the_rules(result, dataset, options)
  claim if result.size < options.motifs { count_open(dataset, options, result) < 2 }
  claim begin_with_first_motif(result, dataset, options)

  var masking = Masking(dataset), found = List<Motif>(), rng = random.new(options.seed)
  for round in 0..options.motifs {
    invariant found.size == round and keep_the_rules(found, dataset, options)
    invariant is_ready_for_next(masking, rng, found, dataset, options)

    proof windows_carry_over(masking.remaining, dataset, options, found)
    motif = next_motif(masking, options, edit rng) else break
    proof one_more_keeps_the_rules(found, motif, masking.remaining, dataset, options)
    masking.add_sites(motif.sites)
    if options.mask_within is some(within) { masking.add_copies(motif.counts, within) }
    found.push(motif)
  }

  found
}

fn next_motif(masking: Masking, options: Options, edit rng: Rng) -> Motif? {
  claim (result is not none) == is_searchable(masking.remaining, options.width)
  claim if result is some(motif) {
    is_found_in(motif, masking.remaining, options) and motif.sites.size >= 2
  }

  claim if result is some(motif) {
    is_find_of_search(motif, masking.remaining, options)
      and every score in motif.shuffled_scores { is_fair_trial(score, masking.remaining, options) }
  }

  remaining = masking.remaining
  find = try search(remaining, options, rng.next())
  trials = shuffled_scores(masking, options, rng.next())
  Motif {
    symbols: options.alphabet.symbols,
    counts: List.filled_by(options.width, column => count_column(remaining, find.sites, column)),
    words: find.sites.map(site => spell_site(site, remaining, options)),
    sites: find.sites,
    score: find.score,
    verdict: judge(find.score, trials),
    shuffled_scores: trials,
  }
}

fn spell_site(site: Site, dataset: Dataset, options: Options) -> Text {
  claim if site.end == site.start + options.width { is_word_of(result, site, dataset, options) }

  spell(options.alphabet, word_at(dataset, site))
}

// Takes a motif's sites back to the strands that the caller wrote.
fn report(found: Motif, written: Dataset) -> Motif {
  claim is_motif_report(result, found, written)

  Motif { ..found, sites: found.sites.map(site => as_written(site, written)) }
}
