// The terms of the claims on `discover` that speak only of the caller's letters and the motifs that
// it returns.

part of motif

spec fn is_faithful(motif: Motif, sequences: [Text], options: Options) -> Bool {
  lie_inside(motif.sites, sequences, options.width)
    and motif.symbols == options.alphabet.symbols
    and (every site in motif.sites {
      if site.strand is :reverse { may_be_reverse(site, sequences, options) }
    })
    and are_words_of(motif.words, motif.sites, sequences, options)
    and are_counts_of(motif.counts, motif.sites, sequences, options)
    and motif.shuffled_scores.size == options.trials
}

spec fn lie_inside(reported: [Site], sequences: [Text], width: Int) -> Bool {
  one_per_sequence(reported) and every site in reported {
    site.sequence < sequences.size
      and site.end == site.start + width
      and site.end <= sequences[site.sequence].size
  }
}

// That takes both strands, and letters that read differently on them.
spec fn may_be_reverse(site: Site, sequences: [Text], options: Options) -> Bool {
  forward = Site { ..site, strand: :forward }
  options.strands is :both and any column in 0..options.width {
    symbol_at(sequences, options.alphabet, site, column)
      != symbol_at(sequences, options.alphabet, forward, column)
  }
}

spec fn are_words_of(words: [Text], reported: [Site], sequences: [Text], options: Options) -> Bool {
  words.size == reported.size and every index, word in words {
    word.size == options.width and every column in 0..options.width {
      symbol_at(sequences, options.alphabet, reported[index], column) is some(symbol)
        and options.alphabet.symbols.get(symbol) == word[column]
    }
  }
}

spec fn are_counts_of(
  counts: [List<Int>],
  reported: [Site],
  sequences: [Text],
  options: Options,
) -> Bool {
  counts.size == options.width and every column, column_counts in counts {
    column_counts.size == options.alphabet.symbols.size and every symbol, count in column_counts {
      count
        == reported.count(site => symbol_at(sequences, options.alphabet, site, column) == symbol)
    }
  }
}

spec fn symbol_at(sequences: [Text], letters: Alphabet, site: Site, column: Int) -> Int? {
  text = try sequences.get(site.sequence)
  if site.strand is :forward { return letters.index_of(try text.get(site.start + column)) }
  partner_of(try text.get(site.end - 1 - column), letters)
}

spec fn partner_of(letter: u8, letters: Alphabet) -> Int? {
  Int(try (try partners_of(letters)).codes.get(try letters.index_of(letter)))
}

spec fn never_overlap(motifs: [Motif]) -> Bool {
  every later in 0..motifs.size {
    every earlier in 0..later { are_apart(motifs[earlier].sites, motifs[later].sites) }
  }
}

spec fn are_apart(these: [Site], those: [Site]) -> Bool {
  every a in these {
    every b in those {
      a.sequence != b.sequence or min(a.end, b.end) <= max(a.start, b.start)
    }
  }
}

spec fn avoid_earlier_copies(motifs: [Motif], sequences: [Text], options: Options) -> Bool {
  every later in 0..motifs.size {
    every earlier in 0..later {
      every site in motifs[later].sites {
        sequences.get(site.sequence) is some(text) and every at in site.start..site.end {
          not has_copy_over(text, motifs[earlier], options, at)
        }
      }
    }
  }
}

spec fn has_copy_over(text: Str, motif: Motif, options: Options, at: Int) -> Bool {
  opaque
  any start in at + 1 - options.width..at + 1 { has_copy_at(text, motif, options, start) }
}

// Nothing counts as a copy without `mask_within`.
spec fn has_copy_at(text: Str, motif: Motif, options: Options, start: Int) -> Bool {
  within = options.mask_within else return false
  letters = options.alphabet
  end = start + options.width
  columns = range_list(0, options.width)
  0 <= start
    and end <= text.size
    and (every at in start..end { letters.index_of(text[at]) is not none })
    and (columns.count(column => differs(motif, column, letters.index_of(text[start + column])))
        <= within
      or (options.strands is :both
        and columns.count(
          column => differs(motif, column, partner_of(text[end - 1 - column], letters))
        ) <= within))
}

// Whether the consensus has some other symbol in this column.
spec fn differs(motif: Motif, column: Int, symbol: Int?) -> Bool {
  not (motif.counts.get(column) is some(counts)
    and symbol is some(index)
    and is_first_commonest(counts, index))
}

// How many sequences could take one more site, beside these motifs' sites and masked copies.
spec fn count_with_room(sequences: [Text], options: Options, motifs: [Motif]) -> Int {
  range_list(0, sequences.size).count(sequence => has_room(sequences, options, motifs, sequence))
}

spec fn has_room(sequences: [Text], options: Options, motifs: [Motif], sequence: Int) -> Bool {
  sequences.get(sequence) is some(text) and any start in 0..text.size + 1 - options.width {
    every at in start..start + options.width { is_free(text, options, motifs, sequence, at) }
  }
}

// Whether the letter at this position is one of the symbols, and isn't in any motif's site or
// masked copy.
spec fn is_free(text: Str, options: Options, motifs: [Motif], sequence: Int, at: Int) -> Bool {
  options.alphabet.index_of(text[at]) is not none and every motif in motifs {
    not cover(motif.sites, sequence, at) and not has_copy_over(text, motif, options, at)
  }
}
