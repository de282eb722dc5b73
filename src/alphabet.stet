// The letters that sequences are written in, and the small numbers that stand for them.

// The code of a position that no site may cover, because its letter is unknown or it's masked.
// Every other code is a position in the alphabet's symbols, of which ASCII allows at most 128.
pub const hidden: u8 = 255

pub type Alphabet {
  // The letters that a motif is made of, in the order of a column's counts.
  pub readonly symbols: Text,
  // Letters that may stand in a sequence but never in a site, such as DNA's N.
  pub readonly unknown: Text,
  ignores_case: Bool,
}
  // So no symbol's code is mistaken for `hidden`.
  claim 1 <= @symbols.size <= 128

pub const dna = Alphabet { symbols: "ACGT", unknown: "NRYSWKMBDHV", ignores_case: true }
pub const rna = Alphabet { symbols: "ACGU", unknown: "NRYSWKMBDHV", ignores_case: true }

pub const protein = Alphabet {
  symbols: "ACDEFGHIKLMNPQRSTVWY",
  unknown: "XBJZOU*",
  ignores_case: true,
}

pub type BadAlphabet = no_symbols | not_ascii | repeated(Char)

BadAlphabet is Shown {
  fn text(self) -> Text {
    match self {
      :no_symbols => "an alphabet needs at least one symbol"
      :not_ascii => "an alphabet's letters have to be ASCII"
      :repeated(letter) => "the alphabet has '{letter}' twice"
    }
  }
}

// Makes an alphabet of your own, in which upper and lower case are different letters.
pub fn Alphabet.new(symbols: Str, unknown: Str = "") -> Alphabet fails BadAlphabet {
  claim succeeds == (symbols.size >= 1 and are_distinct_ascii(symbols.bytes + unknown.bytes))
  claim if succeeds { result.symbols == symbols and result.unknown == unknown }

  // So it never takes the built-in protein alphabet's default background, whatever its letters.
  claim if succeeds { result != protein }

  if symbols.is_empty() { fail :no_symbols }
  letters = concat([symbols, unknown])
  if not letters.is_ascii() { fail :not_ascii }
  for at, letter in letters {
    if letters[..at].has(letter) { fail :repeated(Char(letter)) }
  }

  proof pigeonhole_in_range(letters, letter => Int(letter), 0, 128)
  Alphabet { symbols, unknown, ignores_case: false }
}

spec fn are_distinct_ascii(letters: [u8]) -> Bool {
  every at, letter in letters { letter < 128 and not letters[..at].has(letter) }
}

// Returns the position of a letter among the symbols, which is also where a column counts it.
pub fn Alphabet.index_of(self, letter: u8) -> Int? {
  spec spelled = if @ignores_case { letter.upper_ascii() } else { letter }

  claim (result is not none) == @symbols.bytes.has(spelled)
  claim if result is some(index) { @symbols[index] == spelled }

  @symbols.bytes.find(@normalized(letter))
}

// Returns none for a letter that's neither a symbol nor one of the unknown letters.
pub fn code_of(alphabet: Alphabet, letter: u8) -> u8? {
  if alphabet.index_of(letter) is some(index) { return u8(index) }
  if alphabet.unknown.bytes.has(alphabet.normalized(letter)) { hidden } else { none }
}

// Whether a letter may stand in a sequence.
pub spec fn Alphabet.allows(self, letter: u8) -> Bool {
  spelled = if @ignores_case { letter.upper_ascii() } else { letter }
  @symbols.bytes.has(spelled) or @unknown.bytes.has(spelled)
}

fn Alphabet.normalized(self, letter: u8) -> u8 {
  if @ignores_case { letter.upper_ascii() } else { letter }
}
