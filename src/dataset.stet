// The sequences as the search sees them: a code for each letter.

import ./alphabet { Alphabet, Partners, code_of, hidden }

pub data Dataset {
  symbol_count: Size,
  sequences: List<List<u8>>,
  // This is none unless a site may lie on either strand.
  partners: Partners? = none,
}

// A letter that isn't in the alphabet. Both numbers count from 0.
pub data BadLetter { sequence: Size, position: Size }

BadLetter is Shown {
  fn text(self) -> Text {
    "sequences[{@sequence}] has a letter that isn't in the alphabet, at index {@position}"
  }
}

// A stray letter is refused and not hidden, since it usually means the wrong alphabet, or a header
// or a line break that would throw every later position off.
pub fn encode(texts: [Text], alphabet: Alphabet, partners: Partners? = none) -> Dataset
    fails BadLetter {
  claim succeeds == every text in texts {
    every letter in text.bytes { alphabet.allows(letter) }
  }

  claim if fails BadLetter(bad) { is_stray(bad, texts, alphabet) }
  claim if succeeds {
    stands_for(result, texts, alphabet) and result.partners == partners
  }

  claim if succeeds {
    every sequence, codes in result.sequences {
      every at, code in codes {
        (code == hidden) == (alphabet.index_of(texts[sequence][at]) is none)
      }
    }
  }

  var sequences = List<List<u8>>()
  for sequence, text in texts {
    var codes = List<u8>()
    for position, letter in text.bytes {
      codes.push(code_of(alphabet, letter) else fail BadLetter { sequence, position })
    }

    sequences.push(codes)
  }

  Dataset { symbol_count: alphabet.symbols.size, sequences, partners }
}

// Whether the texts have a letter at this place, and the alphabet doesn't allow it.
pub spec fn is_stray(bad: BadLetter, texts: [Text], alphabet: Alphabet) -> Bool {
  texts.get(bad.sequence) is some(text)
    and text.get(bad.position) is some(letter)
    and not alphabet.allows(letter)
}

// Whether the dataset is these texts, apart from the positions that are hidden.
pub spec fn stands_for(dataset: Dataset, texts: [Text], alphabet: Alphabet) -> Bool {
  dataset.symbol_count == alphabet.symbols.size
    and dataset.sequences.size == texts.size
    and every sequence, codes in dataset.sequences {
      spells(codes, texts[sequence].bytes, alphabet)
    }
}

spec fn spells(codes: [u8], letters: [u8], alphabet: Alphabet) -> Bool {
  codes.size == letters.size and every at, code in codes {
    code == hidden or alphabet.index_of(letters[at]) == Int(code)
  }
}

// The positions from `start` up to `end`, none of which is hidden.
pub data Stretch { start: Size, end: Size }

// Returns the longest stretches that lie between a sequence's hidden positions, in order.
pub fn stretches(codes: [u8]) -> List<Stretch> {
  claim every stretch in result {
    stretch.start < stretch.end <= codes.size
      and every at in stretch.start..stretch.end { codes[at] != hidden }
  }

  var found = List<Stretch>(), start: Size = 0
  for at, code in codes {
    if code == hidden {
      if start < at { found.push(Stretch { start, end: at }) }
      start = at + 1
    }
  }

  if start < codes.size { found.push(Stretch { start, end: codes.size }) }
  found
}
