// Works out each motif's score again from the caller's letters and the reported sites. It
// multiplies plain chances, one site after another, and shares no code with the package.

import motif { Background, Options, Site, Strands, discover }
import random
import /support/draw { noise }
import /support/plain_copies { plain_copies }
import /support/reading { read_site, turned }

// This is an unknown letter in proteins. Here it also crosses out earlier sites and copies.
const gap: u8 = '*'

fn letter_chance(sequences: [List<u8>], symbols: Str, letter: u8) -> F64 {
  seen = sequences.sum(sequence => sequence.count(other => other == letter))
  total = sequences.sum(sequence => sequence.count(other => other != gap))
  F64(seen + 1) / F64(total + symbols.size)
}

fn letters_of(sequence: [u8]) -> List<u8> { sequence.filter(letter => letter != gap) }

fn unevenness(sequences: [List<u8>], symbols: Str) -> F64 {
  filled = sequences.map(sequence => letters_of(sequence)).filter(own => not own.is_empty())
  var chi_squared = 0.0
  for letter in symbols.bytes {
    chance = letter_chance(sequences, symbols, letter)
    for own in filled {
      expected = F64(own.size) * chance
      chi_squared += (F64(own.count(other => other == letter)) - expected).powi(2) / expected
    }
  }

  excess = chi_squared - F64(filled.size * (symbols.size - 1))
  if excess <= 0.0 {
    0.0
  } else {
    excess / F64(filled.sum(own => own.size) * (symbols.size - 1))
  }
}

// Each sequence's share of each symbol.
fn all_shares(sequences: [List<u8>], symbols: Str) -> List<Map<u8, F64>> {
  weight = unevenness(sequences, symbols)
  sequences.map(own => Map.of(symbols.bytes, letter => {
    seen = weight * F64(own.count(other => other == letter))
    total = weight * F64(letters_of(own).size)
    (letter, (letter_chance(sequences, symbols, letter) + seen) / (1.0 + total))
  }))
}

// With both strands, each of the sequences is followed by a gap and its reverse complement.
data Fitted { sequences: List<List<u8>>, shares: List<Map<u8, F64>>, options: Options }

fn Fitted.share(self, sequence: Int, letter: u8) -> F64 {
  @shares[sequence].get(letter) else panic("it's a symbol")
}

fn Fitted.lift(self, previous: u8, letter: u8) -> F64 {
  symbols = @options.alphabet.symbols
  var seen = 50.0 * F64(symbols.size) * letter_chance(@sequences, symbols, letter)
  var expected = seen
  for index, sequence in @sequences {
    for at in 1..sequence.size {
      if sequence[at - 1] == previous and sequence[at] != gap { expected += @share(index, letter) }
      if sequence[at - 1] == previous and sequence[at] == letter { seen += 1.0 }
    }
  }

  seen / expected
}

fn Fitted.word_chance(self, sequence: Int, word: [u8]) -> F64 {
  var chance = 1.0
  for column, letter in word {
    chance *= @share(sequence, letter)
    if @options.background is :pairs and column > 0 {
      previous = word[column - 1]
      chance *= @lift(previous, letter) / @options.alphabet.symbols.bytes.sum(
        next => @share(sequence, next) * @lift(previous, next)
      )
    }
  }

  chance
}

fn count_windows(sequence: [u8], width: Int) -> Int {
  sequence.split(gap).list().sum(stretch => max(0, stretch.size - width + 1))
}

fn plain_odds(sequences: [List<u8>], sites: [Site], options: Options) -> F64 {
  symbols = options.alphabet.symbols
  prior_weight = F64(symbols.size).sqrt()
  with_room = sequences.count(sequence => count_windows(sequence, options.width) > 0)
  words = sites.map(site => read_site(sequences[site.sequence], site))
  is_both = options.strands is :both
  searched = sequences.map(own => if is_both { own + [gap] + turned(own) } else { own })
  fitted = Fitted { sequences: searched, shares: all_shares(searched, symbols), options }

  var odds = 1.0
  for earlier, word in words {
    odds *= F64(earlier + 1) / F64(with_room - earlier)
    sequence = sites[earlier].sequence
    odds /= F64(count_windows(sequences[sequence], options.width))
    if is_both { odds /= 2.0 }  // There are twice as many places.
    odds /= if is_both {
      (fitted.word_chance(sequence, word) + fitted.word_chance(sequence, turned(word))) / 2.0
    } else {
      fitted.word_chance(sequence, word)
    }

    for column, letter in word {
      alone = letter_chance(searched, symbols, letter)
      agreeing = words[..earlier].count(other => other[column] == letter)
      odds *= (F64(agreeing) + prior_weight * alone) / (F64(earlier) + prior_weight)
    }
  }

  odds
}

test "a score is the log odds of the reported sites, in bits, in what was still unmasked" (
  seed: u32,
  background: Background,
) {
  (alphabet, strands) = each(
    (motif.Alphabet("A", "*"), Strands.given),
    (motif.Alphabet("ACGT", "*"), Strands.given),
    (motif.protein, Strands.given),
    (motif.Alphabet("ACGT", "*", "TGCA"), Strands.both),
    (motif.Alphabet("ACGTx", "*", "TGCAx"), Strands.both),
  )

  var rng = random.new(seed)
  letters = alphabet.symbols.repeat(3) + "AAAA*"
  sequences = noise(edit rng, 4, 30, letters) + noise(edit rng, 4, rng.below(12), letters)
  width = rng.between(1, 5)
  options = Options {
    width,
    alphabet,
    background,
    strands,
    motifs: 3,
    trials: 1,
    restarts: 2,
    sweeps: 2,
    mask_within: each(none, some(rng.below(width))),
  }

  var unmasked = sequences.map(sequence => copy sequence.bytes)
  for found in discover(sequences, options) {
    expect (found.score - plain_odds(unmasked, found.sites, options).log2()).abs() < 1e-9
    if strands is :both {
      swapped = found.sites.map(site => Site { ..site, strand: site.strand.other() })
      expect (found.score - plain_odds(unmasked, swapped, options).log2()).abs() < 1e-9
    }

    for site in found.sites + plain_copies(found, sequences, options) {
      unmasked[site.sequence][site.start..site.end].fill(gap)
    }
  }
}
