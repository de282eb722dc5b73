// Returns the counts of a DNA motif whose only word is this one.
pub fn counts_of(word: Str) -> List<List<Int>> {
  word.bytes.map(letter => "ACGT".bytes.map(symbol => Int(symbol == letter)))
}
