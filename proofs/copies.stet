// The copies that are masked in the standard strands are those that the caller's letters have.

part of motif

spec fn have_same_copies(
  reported: [Motif],
  found: [Motif],
  standard: Dataset,
  written: Dataset,
  sequences: [Text],
  options: Options,
) -> Bool {
  every round, motif in reported {
    every sequence, text in sequences {
      every at in 0..text.size {
        has_copy_over(text, motif, options, at) == masks_copy_over(
          standard,
          found[round],
          options,
          sequence,
          if is_turned(written, sequence) { text.size - 1 - at } else { at },
        )
      }
    }
  }
}

proof fn copies_carry_over(
  reported: [Motif],
  found: [Motif],
  standard: Dataset,
  written: Dataset,
  sequences: [Text],
  options: Options,
) {
  require is_encoding_of(written, sequences, options), is_standard_for(standard, written)
  require are_reports_of(reported, found, written), avoid_masked_copies(found, standard, options)
  require options.strands is :given or written.partners is not none
  require every motif in found {
    motif.counts.size == options.width and are_sites_in(standard, options.width, motif.sites)
  }

  claim have_same_copies(reported, found, standard, written, sequences, options)
  claim avoid_earlier_copies(reported, sequences, options)

  prove every round, motif in reported {
    every sequence, text in sequences {
      every at in 0..text.size {
        has_copy_over(text, motif, options, at) == masks_copy_over(
          standard,
          found[round],
          options,
          sequence,
          if is_turned(written, sequence) { text.size - 1 - at } else { at },
        )
      }
    }
  } by {
    letters_have_same_copies(
      text,
      written.sequences[sequence],
      written.partners,
      motif,
      options,
      at,
    )
    if is_turned(written, sequence)
        and written.partners is some(partners)
        and options.mask_within is some(within) {
      turning_mirrors_copies(
        written.sequences[sequence],
        standard.sequences[sequence],
        partners,
        motif.counts,
        within,
        at,
      )
    }
  }
}

proof fn letters_have_same_copies(
  text: Str,
  codes: [u8],
  partners: Partners?,
  motif: Motif,
  options: Options,
  at: Int,
) {
  require are_codes_of(codes, text, options.alphabet), motif.counts.size == options.width
  require if options.strands is :both {
    partners is not none and partners == partners_of(options.alphabet)
  } else {
    partners is none
  }

  claim has_copy_over(text, motif, options, at)
    == (options.mask_within is some(within)
      and is_in_copy(codes, partners, motif.counts, within, at))

  if options.mask_within is some(within) {
    prove every start in at + 1 - options.width..at + 1 {
      has_copy_at(text, motif, options, start)
        == starts_copy(codes, partners, motif.counts, within, start)
    }
  }
}

proof fn turning_mirrors_copies(
  codes: [u8],
  other: [u8],
  partners: Partners,
  counts: [List<Int>],
  within: Int,
  at: Int,
) {
  require other == partners.opposite(codes)
  claim is_in_copy(codes, partners, counts, within, at)
    == is_in_copy(other, partners, counts, within, codes.size - 1 - at)

  prove every start in at + 1 - counts.size..at + 1 {
    starts_copy(codes, partners, counts, within, start)
      == starts_copy(other, partners, counts, within, codes.size - counts.size - start)
  }

  prove every start in codes.size - at - counts.size..codes.size - at {
    starts_copy(other, partners, counts, within, start)
      == starts_copy(codes, partners, counts, within, codes.size - counts.size - start)
  }
}
