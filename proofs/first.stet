// `mask_within` only matters once a motif has been found.

part of motif

pub proof fn masking_keeps_first_motif(sequences: [Text], plain: Options, masking: Options) {
  require differ_only_in_masking(plain, masking)
  claim if discover(sequences, plain) returns before
      and discover(sequences, masking) returns after {
    identical(before.first(), after.first())
  }

  if discover(sequences, plain) returns _ and discover(sequences, masking) returns _ {
    written = encode(sequences, plain.alphabet, partners_for(plain))
    standard = standardized(written)
    first_motif_ignores_masking(Masking(standard), plain, masking)
    prove identical(find_motifs(standard, plain).first(), find_motifs(standard, masking).first())
  }
}

spec fn differ_only_in_masking(a: Options, b: Options) -> Bool {
  b == Options { ..a, mask_within: b.mask_within }
}

proof fn first_motif_ignores_masking(unmasked: Masking, plain: Options, masking: Options) {
  require differ_only_in_masking(plain, masking)
  claim if first_motif(unmasked, plain) returns a and first_motif(unmasked, masking) returns b {
    identical(a, b)
  }

  prove every seed: u64 {
    if search(unmasked.remaining, plain, seed) returns a
        and search(unmasked.remaining, masking, seed) returns b {
      identical(a, b)
    }
  }

  prove every seed: u64 {
    if shuffled_scores(unmasked, plain, seed) returns a
        and shuffled_scores(unmasked, masking, seed) returns b {
      identical(a, b)
    }
  } by {
    trials_ignore_masking(unmasked, plain, masking, seed)
  }
}

proof fn trials_ignore_masking(unmasked: Masking, plain: Options, masking: Options, seed: u64) {
  require differ_only_in_masking(plain, masking)
  claim if shuffled_scores(unmasked, plain, seed) returns a
      and shuffled_scores(unmasked, masking, seed) returns b {
    identical(a, b)
  }
}
