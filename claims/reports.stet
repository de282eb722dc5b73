// The terms that tie the codes to the caller's letters, and what was found to what's reported.

part of motif

// Whether the dataset is the caller's sequences, with just their ambiguous letters hidden, and has
// the alphabet's partners just if both strands were asked for.
spec fn is_encoding_of(written: Dataset, sequences: [Text], options: Options) -> Bool {
  stands_for(written, sequences, options.alphabet)
    and written.partners
      == (if options.strands is :both { partners_of(options.alphabet) } else { none })
    and every sequence, codes in written.sequences {
      every at, code in codes {
        (code == hidden) == (options.alphabet.index_of(sequences[sequence][at]) is none)
      }
    }
}

spec fn are_codes_of(codes: [u8], text: Str, letters: Alphabet) -> Bool {
  codes.size == text.size
    and every at, code in codes { Int(code) == (letters.index_of(text[at]) else Int(hidden)) }
}

spec fn are_reports_of(reported: [Motif], found: [Motif], written: Dataset) -> Bool {
  reported.size == found.size
    and every round, motif in reported { is_motif_report(motif, found[round], written) }
}

spec fn is_motif_report(motif: Motif, found: Motif, written: Dataset) -> Bool {
  differ_only_in_sites(motif, found)
    and every index, site in motif.sites { is_report_of(site, found.sites[index], written) }
}

spec fn differ_only_in_sites(a: Motif, b: Motif) -> Bool {
  a.symbols == b.symbols
    and a.counts == b.counts
    and a.sites.size == b.sites.size
    and a.words == b.words
    and identical(a.score, b.score)
    and identical(a.shuffled_scores, b.shuffled_scores)
    and a.verdict == b.verdict
}
