// The letters that sequences are written in, and the small numbers that stand for them.

// The code of a position that no site may cover, because its letter is unknown or it's masked.
// Every other code is a position in the alphabet's symbols, of which ASCII allows at most 128.
pub const hidden: u8 = 255

pub type Alphabet {
  // The letters that a motif is made of, in the order of a column's counts.
  pub readonly symbols: Text,
  // Letters that may stand in a sequence but never in a site, such as DNA's N.
  pub readonly unknown: Text,
  ignores_case: Bool,
  partners: Partners? = none,
}
  // So no symbol's code is mistaken for `hidden`.
  claim 1 <= @symbols.size <= 128
  claim if @partners is some(partners) { partners.codes.size == @symbols.size }

// For each symbol, the code of the one that faces it on the other strand.
pub type Partners { pub readonly codes: List<u8> }
  claim @codes.size <= 128
  claim every code, partner in @codes { partner < @codes.size and @codes[partner] == code }

pub const dna = Alphabet {
  symbols: "ACGT",
  unknown: "NRYSWKMBDHV",
  ignores_case: true,
  partners: Partners { codes: [3, 2, 1, 0] },
}

pub const rna = Alphabet { ..dna, symbols: "ACGU" }

pub const protein = Alphabet {
  symbols: "ACDEFGHIKLMNPQRSTVWY",
  unknown: "XBJZOU*",
  ignores_case: true,
}

pub type BadAlphabet =
  | no_symbols
  | not_ascii
  | repeated(Char)
  | wrong_partner_count
  | stray_partner(Char)
  | one_way_partner(Char)

BadAlphabet is Shown {
  fn text(self) -> Text {
    match self {
      :no_symbols => "an alphabet needs at least one symbol"
      :not_ascii => "an alphabet's letters have to be ASCII"
      :repeated(letter) => "the alphabet has '{letter}' twice"
      :wrong_partner_count => "an alphabet with partners needs one for each symbol"
      :stray_partner(letter) => "the partner '{letter}' isn't one of the symbols"
      :one_way_partner(symbol) => "'{symbol}' isn't the partner of its own partner"
    }
  }
}

// Makes an alphabet of your own, in which upper and lower case are different letters. To search
// both strands, list each symbol's partner, in the symbols' order.
pub fn Alphabet.new(symbols: Str, unknown: Str = "", partners: Str? = none) -> Alphabet
    fails BadAlphabet {
  claim succeeds
    == (symbols.size >= 1
      and are_distinct_ascii(symbols.bytes + unknown.bytes)
      and if partners is some(listed) { are_mutual(symbols.bytes, listed.bytes) })

  claim if succeeds { result.symbols == symbols and result.unknown == unknown }
  claim if succeeds { (partners_of(result) is none) == (partners is none) }
  claim if succeeds and partners is some(listed) and partners_of(result) is some(kept) {
    every code, partner in kept.codes { symbols[partner] == listed[code] }
  }

  // So it never takes the built-in protein alphabet's default background, whatever its letters.
  claim if succeeds { result != protein }

  if symbols.is_empty() { fail :no_symbols }
  letters = concat([symbols, unknown])
  if not letters.is_ascii() { fail :not_ascii }
  for at, letter in letters {
    if letters[..at].has(letter) { fail :repeated(Char(letter)) }
  }

  proof pigeonhole_in_range(letters, letter => Int(letter), 0, 128)
  paired = if partners is some(listed) { some(pair_up(symbols, listed)) } else { none }
  Alphabet { symbols, unknown, ignores_case: false, partners: paired }
}

fn pair_up(symbols: [u8], listed: [u8]) -> Partners fails BadAlphabet {
  proved require symbols.size <= 128 and are_distinct_ascii(symbols)
  claim succeeds == are_mutual(symbols, listed)
  claim if succeeds {
    result.codes.size == symbols.size
      and every code, partner in result.codes { symbols[partner] == listed[code] }
  }

  if not listed.is_ascii() { fail :not_ascii }
  if listed.size != symbols.size { fail :wrong_partner_count }
  var codes = List<u8>()
  for letter in listed {
    codes.push(u8(symbols.find(letter) else fail :stray_partner(Char(letter))))
  }

  for code, partner in codes {
    if codes[partner] != code { fail :one_way_partner(Char(symbols[code])) }
  }

  Partners { codes }
}

// Whether each symbol has a partner among the symbols, whose own partner is that symbol.
spec fn are_mutual(symbols: [u8], partners: [u8]) -> Bool {
  partners.size == symbols.size and every at, symbol in symbols {
    any other in 0..symbols.size { partners[at] == symbols[other] and partners[other] == symbol }
  }
}

spec fn are_distinct_ascii(letters: [u8]) -> Bool {
  every at, letter in letters { letter < 128 and not letters[..at].has(letter) }
}

// Returns the position of a letter among the symbols, which is also where a column counts it.
pub fn Alphabet.index_of(self, letter: u8) -> Int? {
  spec spelled = if @ignores_case { letter.upper_ascii() } else { letter }

  claim (result is not none) == @symbols.bytes.has(spelled)
  claim if result is some(index) { @symbols[index] == spelled }

  @symbols.bytes.find(@normalized(letter))
}

// Returns none for a letter that's neither a symbol nor one of the unknown letters.
pub fn code_of(alphabet: Alphabet, letter: u8) -> u8? {
  if alphabet.index_of(letter) is some(index) { return u8(index) }
  if alphabet.unknown.bytes.has(alphabet.normalized(letter)) { hidden } else { none }
}

// Writes out codes, none of which may be hidden.
pub fn spell(alphabet: Alphabet, codes: [u8]) -> Text {
  claim result.size == codes.size
    and every at, code in codes { result[at] == alphabet.symbols[code] }

  var text = ""
  for code in codes { text.push(alphabet.symbols[code]) }
  text
}

pub fn partners_of(alphabet: Alphabet) -> Partners? { alphabet.partners }

// A hidden position is hidden on both strands.
pub fn Partners.of(self, code: u8) -> u8 {
  claim result == @facing(code)

  if code == hidden { hidden } else { @codes[code] }
}

// Returns these codes as they read on the other strand.
pub fn Partners.reverse_complement(self, codes: [u8]) -> List<u8> {
  require every code in codes { code == hidden or code < @codes.size }
  claim result == @opposite(codes)

  List.filled_by(codes.size, at => @of(codes[codes.size - 1 - at]))
}

pub spec fn Partners.facing(self, code: u8) -> u8 { @codes.get(code) else code }

pub spec fn Partners.opposite(self, codes: [u8]) -> [u8] {
  claim result.size == codes.size
  claim every at, code in result { code == @facing(codes[codes.size - 1 - at]) }

  codes.reversed().map(code => @facing(code))
}

// Whether a letter may stand in a sequence.
pub spec fn Alphabet.allows(self, letter: u8) -> Bool {
  spelled = if @ignores_case { letter.upper_ascii() } else { letter }
  @symbols.bytes.has(spelled) or @unknown.bytes.has(spelled)
}

fn Alphabet.normalized(self, letter: u8) -> u8 {
  if @ignores_case { letter.upper_ascii() } else { letter }
}
