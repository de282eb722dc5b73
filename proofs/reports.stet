// Carries the rules over from the standard strands that were searched to what the caller wrote.

part of motif

proof fn rules_carry_over(
  reported: [Motif],
  found: [Motif],
  standard: Dataset,
  written: Dataset,
  sequences: [Text],
  options: Options,
) {
  require is_encoding_of(written, sequences, options), is_standard_for(standard, written)
  require are_reports_of(reported, found, written), never_overlap(found)
  require every motif in found { is_found_in(motif, standard, options) }
  claim never_overlap(reported)
  claim every motif in reported { is_faithful(motif, sequences, options) }
  claim count_with_room(sequences, options, reported) <= count_open(standard, options.width, found)

  overlaps_carry_over(reported, found, written)
  prove every round, motif in reported { is_faithful(motif, sequences, options) } by {
    report_is_found(motif, found[round], standard, written, options)
    counts_carry_over(motif, written, sequences, options)
  }

  prove every sequence in 0..sequences.size {
    if has_room(sequences, options, reported, sequence) {
      has_open_run(standard, options.width, found, sequence)
    }
  } by {
    room_carries_over(reported, found, standard, written, sequences, options, sequence)
  }
}

// All of a sequence's sites are mirrored, or none are.
proof fn overlaps_carry_over(reported: [Motif], found: [Motif], written: Dataset) {
  require are_reports_of(reported, found, written), never_overlap(found)
  claim never_overlap(reported)
}

proof fn report_is_found(
  motif: Motif,
  found: Motif,
  standard: Dataset,
  written: Dataset,
  options: Options,
) {
  require is_standard_for(standard, written), is_motif_report(motif, found, written)
  require is_found_in(found, standard, options)
  claim is_found_in(motif, written, options)
  claim every site in motif.sites { site.strand is :forward or not reads_the_same(written, site) }

  prove every index, site in motif.sites {
    is_open_site(written, site)
      and site.end == site.start + options.width
      and every column in 0..options.width {
        code_in(written, site, column) == code_in(standard, found.sites[index], column)
      }
  } by {
    report_has_same_word(site, found.sites[index], standard, written)
  }
}

// A site covers nothing hidden, so its codes are those of the caller's letters.
proof fn counts_carry_over(motif: Motif, written: Dataset, sequences: [Text], options: Options) {
  require is_found_in(motif, written, options), is_encoding_of(written, sequences, options)
  require every site in motif.sites { site.strand is :forward or not reads_the_same(written, site) }
  claim is_faithful(motif, sequences, options)

  prove every site in motif.sites {
    (site.strand is :forward or may_be_reverse(site, sequences, options))
      and every column in 0..options.width {
        code_in(written, site, column) is some(code)
          and symbol_at(sequences, options.alphabet, site, column) == Int(code)
      }
  } by {
    site_carries_over(site, written, sequences, options)
  }
}

proof fn site_carries_over(site: Site, written: Dataset, sequences: [Text], options: Options) {
  require is_encoding_of(written, sequences, options)
  require is_open_site(written, site), site.end == site.start + options.width
  require site.strand is :forward
    or (written.partners is not none and not reads_the_same(written, site))
  claim every column in 0..options.width {
    code_in(written, site, column) is some(code)
      and symbol_at(sequences, options.alphabet, site, column) == Int(code)
  }

  claim site.strand is :forward or may_be_reverse(site, sequences, options)

  prove if site.strand is :reverse and written.partners is some(partners) {
    every at in site.start..site.end {
      (symbol_at(sequences, options.alphabet, site, at - site.start) == symbol_at(
        sequences,
        options.alphabet,
        Site { ..site, strand: :forward },
        at - site.start,
      ))
        == (written.sequences[site.sequence][at]
          == partners.facing(written.sequences[site.sequence][site.start + site.end - 1 - at]))
    }
  }
}

// A run of free positions in the caller's sequence is unmasked in the standard one, perhaps
// mirrored.
proof fn room_carries_over(
  reported: [Motif],
  found: [Motif],
  standard: Dataset,
  written: Dataset,
  sequences: [Text],
  options: Options,
  sequence: Int,
) {
  require is_encoding_of(written, sequences, options), is_standard_for(standard, written)
  require are_reports_of(reported, found, written), 0 <= sequence < sequences.size
  claim if has_room(sequences, options, reported, sequence) {
    has_open_run(standard, options.width, found, sequence)
  }

  text = sequences[sequence]
  codes = standard.sequences[sequence]
  turned = is_turned(written, sequence)
  prove every at in 0..text.size {
    if is_free(
      text[if turned { text.size - 1 - at } else { at }],
      options.alphabet,
      reported,
      sequence,
      if turned { text.size - 1 - at } else { at },
    ) {
      is_unmasked(codes[at], found, sequence, at)
    }
  }

  prove every start in 0..text.size + 1 - options.width {
    if every at in start..start + options.width {
      is_free(text[at], options.alphabet, reported, sequence, at)
    } {
      has_open_run(standard, options.width, found, sequence)
    }
  } by {
    run_is_open(
      standard,
      options.width,
      found,
      sequence,
      if turned { text.size - start - options.width } else { start },
    )
  }
}

proof fn run_is_open(dataset: Dataset, width: Width, motifs: [Motif], sequence: Int, start: Int) {
  require 0 <= sequence < dataset.sequences.size,
    0 <= start <= dataset.sequences[sequence].size - width
  require every at in start..start + width {
    is_unmasked(dataset.sequences[sequence][at], motifs, sequence, at)
  }

  claim has_open_run(dataset, width, motifs, sequence)
}
