// With both strands, it doesn't matter which one a sequence was copied from.

part of motif

// `those` is `these`, with the sequences that `is_rewritten` marks turned round.
pub proof fn turning_only_moves_sites(
  these: [Text],
  those: [Text],
  is_rewritten: [Bool],
  options: Options,
) {
  require options.strands is :both, are_rewritten(these, those, is_rewritten, options.alphabet)
  claim if discover(these, options) returns before and discover(those, options) returns after {
    after.size == before.size and every round, motif in before {
      differ_only_in_sites(motif, after[round]) and every index, site in motif.sites {
        has_followed(site, after[round].sites[index], these, is_rewritten, options.alphabet)
      }
    }
  }

  if discover(these, options) returns before and discover(those, options) returns after {
    first = encode(these, options.alphabet, partners_of(options.alphabet))
    second = encode(those, options.alphabet, partners_of(options.alphabet))
    same_standard(
      first,
      second,
      standardized(first),
      standardized(second),
      these,
      those,
      is_rewritten,
      options,
    )

    // So both calls make the same search, and differ only in how they report it.
    found = find_motifs(standardized(first), options)
    prove are_reports_of(before, found, first) and are_reports_of(after, found, second)
    reports_follow(before, after, found, first, second, these, is_rewritten, options.alphabet)
  }
}

spec fn are_rewritten(
  these: [Text],
  those: [Text],
  is_rewritten: [Bool],
  letters: Alphabet,
) -> Bool {
  those.size == these.size and is_rewritten.size == these.size and every sequence, text in these {
    if is_rewritten[sequence] {
      are_opposite(text, those[sequence], letters)
    } else {
      those[sequence] == text
    }
  }
}

// Whether one text is the other's reverse complement, taking all ambiguous letters as alike.
spec fn are_opposite(text: Str, other: Str, letters: Alphabet) -> Bool {
  other.size == text.size and every at in 0..text.size {
    letters.index_of(other[at]) == partner_of(text[text.size - 1 - at], letters)
  }
}

// Whether the site covers the same letters as it did. It stays put in a sequence that reads the
// same on both strands.
spec fn has_followed(
  before: Site,
  after: Site,
  these: [Text],
  is_rewritten: [Bool],
  letters: Alphabet,
) -> Bool {
  these.get(before.sequence) is some(text)
    and if is_changed(these, is_rewritten, letters, before.sequence) {
      after.sequence == before.sequence and is_mirror_of(after, before, text.size)
    } else {
      after == before
    }
}

spec fn is_changed(these: [Text], is_rewritten: [Bool], letters: Alphabet, sequence: Int) -> Bool {
  is_rewritten.get(sequence) == true
    and these.get(sequence) is some(text)
    and not are_opposite(text, text, letters)
}

// Whether just the changed sequences are turned in one encoding and not in the other.
spec fn are_turned_alike(
  first: Dataset,
  second: Dataset,
  these: [Text],
  is_rewritten: [Bool],
  letters: Alphabet,
) -> Bool {
  first.partners == second.partners
    and first.sequences.size == these.size
    and second.sequences.size == these.size
    and every sequence, text in these {
      first.sequences[sequence].size == text.size
        and second.sequences[sequence].size == text.size
        and if is_changed(these, is_rewritten, letters, sequence) {
          is_turned(first, sequence) != is_turned(second, sequence)
        } else {
          first.sequences[sequence] == second.sequences[sequence]
        }
    }
}

proof fn same_standard(
  first: Dataset,
  second: Dataset,
  first_standard: Dataset,
  second_standard: Dataset,
  these: [Text],
  those: [Text],
  is_rewritten: [Bool],
  options: Options,
) {
  require options.strands is :both,
    first.partners is not none,
    are_rewritten(these, those, is_rewritten, options.alphabet)
  require is_encoding_of(first, these, options), is_encoding_of(second, those, options)
  require is_standard_for(first_standard, first), is_standard_for(second_standard, second)
  claim first_standard == second_standard
  claim are_turned_alike(first, second, these, is_rewritten, options.alphabet)

  if first.partners is some(partners) {
    prove every sequence, text in these {
      a = first.sequences[sequence]
      b = second.sequences[sequence]
      (if is_rewritten[sequence] {
        b == partners.opposite(a) and a == partners.opposite(b)
      } else {
        a == b
      }) and are_opposite(text, text, options.alphabet) == (a == partners.opposite(a))
    } by {
      codes_are_opposite(
        first.sequences[sequence],
        second.sequences[sequence],
        text,
        those[sequence],
        options.alphabet,
        partners,
      )
    }
  }
}

proof fn codes_are_opposite(
  a: [u8],
  b: [u8],
  text: Str,
  other: Str,
  letters: Alphabet,
  partners: Partners,
) {
  require partners_of(letters) == partners,
    are_codes_of(a, text, letters),
    are_codes_of(b, other, letters)
  claim are_opposite(text, other, letters) == (b == partners.opposite(a))
  claim (b == partners.opposite(a)) == (a == partners.opposite(b))
  claim if text == other { a == b }
}

proof fn reports_follow(
  before: [Motif],
  after: [Motif],
  found: [Motif],
  first: Dataset,
  second: Dataset,
  these: [Text],
  is_rewritten: [Bool],
  letters: Alphabet,
) {
  require are_reports_of(before, found, first), are_reports_of(after, found, second)
  require are_turned_alike(first, second, these, is_rewritten, letters)
  require every motif in found {
    every site in motif.sites { site.sequence < these.size }
  }

  claim after.size == before.size and every round, motif in before {
    differ_only_in_sites(motif, after[round]) and every index, site in motif.sites {
      has_followed(site, after[round].sites[index], these, is_rewritten, letters)
    }
  }
}
