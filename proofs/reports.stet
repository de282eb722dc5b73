// Carries the rules over from the standard strands that were searched to what the caller wrote.

part of motif

proof fn rules_carry_over(
  reported: [Motif],
  found: [Motif],
  standard: Dataset,
  written: Dataset,
  sequences: [Text],
  options: Options,
) {
  require is_encoding_of(written, sequences, options), is_standard_for(standard, written)
  require are_reports_of(reported, found, written), never_overlap(found)
  require every motif in found { is_found_in(motif, standard, options) }
  require avoid_masked_copies(found, standard, options)
  require options.strands is :given or written.partners is not none
  claim never_overlap(reported) and avoid_earlier_copies(reported, sequences, options)
  claim every motif in reported { is_faithful(motif, sequences, options) }
  claim count_with_room(sequences, options, reported) <= count_open(standard, options, found)

  prove every round, motif in reported { is_faithful(motif, sequences, options) } by {
    report_is_found(motif, found[round], standard, written, options)
    counts_carry_over(motif, written, sequences, options)
  }

  copies_carry_over(reported, found, standard, written, sequences, options)
  prove every sequence in 0..sequences.size {
    if has_room(sequences, options, reported, sequence) {
      has_open_run(standard, options, found, sequence)
    }
  } by {
    room_carries_over(reported, found, standard, written, sequences, options, sequence)
  }
}

proof fn report_is_found(
  motif: Motif,
  found: Motif,
  standard: Dataset,
  written: Dataset,
  options: Options,
) {
  require is_standard_for(standard, written), is_motif_report(motif, found, written)
  require is_found_in(found, standard, options)
  claim is_found_in(motif, written, options)
  claim every site in motif.sites { site.strand is :forward or not reads_the_same(written, site) }

  prove every index, site in motif.sites {
    is_open_site(written, site)
      and site.end == site.start + options.width
      and every column in 0..options.width {
        code_in(written, site, column) == code_in(standard, found.sites[index], column)
      }
  }
}

// A site covers nothing hidden, so its codes are those of the caller's letters.
proof fn counts_carry_over(motif: Motif, written: Dataset, sequences: [Text], options: Options) {
  require is_found_in(motif, written, options), is_encoding_of(written, sequences, options)
  require every site in motif.sites { site.strand is :forward or not reads_the_same(written, site) }
  claim is_faithful(motif, sequences, options)

  prove every site in motif.sites {
    (site.strand is :forward or may_be_reverse(site, sequences, options))
      and every column in 0..options.width {
        code_in(written, site, column) is some(code)
          and symbol_at(sequences, options.alphabet, site, column) == Int(code)
      }
  }
}

// A run of free positions in the caller's sequence is unmasked in the standard one, perhaps
// mirrored.
proof fn room_carries_over(
  reported: [Motif],
  found: [Motif],
  standard: Dataset,
  written: Dataset,
  sequences: [Text],
  options: Options,
  sequence: Int,
) {
  require is_encoding_of(written, sequences, options), is_standard_for(standard, written)
  require are_reports_of(reported, found, written), 0 <= sequence < sequences.size
  require have_same_copies(reported, found, standard, written, sequences, options)
  claim if has_room(sequences, options, reported, sequence) {
    has_open_run(standard, options, found, sequence)
  }

  text = sequences[sequence]
  turned = is_turned(written, sequence)

  prove every start in 0..text.size + 1 - options.width {
    if every at in start..start + options.width { is_free(text, options, reported, sequence, at) } {
      has_open_run(standard, options, found, sequence)
    }
  } by {
    run_is_open(
      standard,
      options,
      found,
      sequence,
      if turned { text.size - start - options.width } else { start },
    )
  }
}

proof fn run_is_open(
  dataset: Dataset,
  options: Options,
  motifs: [Motif],
  sequence: Int,
  start: Int,
) {
  require 0 <= sequence < dataset.sequences.size,
    0 <= start <= dataset.sequences[sequence].size - options.width
  require every at in start..start + options.width {
    is_unmasked(dataset, options, motifs, sequence, at)
  }

  claim has_open_run(dataset, options, motifs, sequence)
}
