// Works out each motif's score again from the caller's letters and the reported sites. It
// multiplies plain chances, one site after another, and shares no code with the package.

import motif { Background, Options, Site, Strands, discover }
import random
import ./planted { noise, plain_copies, read_site, turned }

// This is an unknown letter in proteins. Here it also crosses out earlier sites and copies.
const gap: u8 = '*'

fn letter_chance(sequences: [List<u8>], symbols: Str, letter: u8) -> F64 {
  seen = sequences.sum(sequence => sequence.count(other => other == letter))
  total = sequences.sum(sequence => sequence.count(other => other != gap))
  F64(seen + 1) / F64(total + symbols.size)
}

fn chance_after(sequences: [List<u8>], symbols: Str, previous: u8, letter: u8) -> F64 {
  var total = 50.0 * F64(symbols.size)
  var seen = total * letter_chance(sequences, symbols, letter)
  for sequence in sequences {
    for at in 1..sequence.size {
      if sequence[at - 1] == previous and sequence[at] != gap { total += 1.0 }
      if sequence[at - 1] == previous and sequence[at] == letter { seen += 1.0 }
    }
  }

  seen / total
}

fn word_chance(sequences: [List<u8>], word: [u8], options: Options) -> F64 {
  symbols = options.alphabet.symbols
  var chance = 1.0
  for column, letter in word {
    chance *= if options.background is :pairs and column > 0 {
      chance_after(sequences, symbols, word[column - 1], letter)
    } else {
      letter_chance(sequences, symbols, letter)
    }
  }

  chance
}

fn count_windows(sequence: [u8], width: Int) -> Int {
  sequence.split(gap).list().sum(stretch => max(0, stretch.size - width + 1))
}

fn plain_odds(sequences: [List<u8>], sites: [Site], options: Options) -> F64 {
  symbols = options.alphabet.symbols
  prior_weight = F64(symbols.size).sqrt()
  with_room = sequences.count(sequence => count_windows(sequence, options.width) > 0)
  words = sites.map(site => read_site(sequences[site.sequence], site))
  is_both = options.strands is :both
  fitted = if is_both {
    sequences + sequences.map(sequence => turned(sequence))
  } else {
    copy sequences
  }

  var odds = 1.0
  for earlier, word in words {
    odds *= F64(earlier + 1) / F64(with_room - earlier)
    odds /= F64(count_windows(sequences[sites[earlier].sequence], options.width))
    if is_both { odds /= 2.0 }  // There are twice as many places.
    odds /= if is_both {
      (word_chance(fitted, word, options) + word_chance(fitted, turned(word), options)) / 2.0
    } else {
      word_chance(fitted, word, options)
    }

    for column, letter in word {
      alone = letter_chance(fitted, symbols, letter)
      agreeing = words[..earlier].count(other => other[column] == letter)
      odds *= (F64(agreeing) + prior_weight * alone) / (F64(earlier) + prior_weight)
    }
  }

  odds
}

test "a score is the log odds of the reported sites, in bits, in what was still unmasked" (
  seed: u32,
  background: Background,
) {
  (alphabet, strands) = each(
    (motif.Alphabet("A", "*"), Strands.given),
    (motif.Alphabet("ACGT", "*"), Strands.given),
    (motif.protein, Strands.given),
    (motif.Alphabet("ACGT", "*", "TGCA"), Strands.both),
    (motif.Alphabet("ACGTx", "*", "TGCAx"), Strands.both),
  )

  var rng = random.new(seed)
  letters = alphabet.symbols.repeat(3) + "AAAA*"
  sequences = noise(edit rng, 4, 30, letters) + noise(edit rng, 4, rng.below(12), letters)
  width = rng.between(1, 5)
  options = Options {
    width,
    alphabet,
    background,
    strands,
    motifs: 3,
    trials: 1,
    restarts: 2,
    sweeps: 2,
    mask_within: each(none, some(rng.below(width))),
  }

  var unmasked = sequences.map(sequence => copy sequence.bytes)
  for found in discover(sequences, options) {
    expect (found.score - plain_odds(unmasked, found.sites, options).log2()).abs() < 1e-9
    if strands is :both {
      swapped = found.sites.map(site => Site { ..site, strand: site.strand.other() })
      expect (found.score - plain_odds(unmasked, swapped, options).log2()).abs() < 1e-9
    }

    for site in found.sites + plain_copies(found, sequences, options) {
      unmasked[site.sequence][site.start..site.end].fill(gap)
    }
  }
}
