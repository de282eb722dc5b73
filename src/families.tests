import ./examples { aligned, dna_space }

// Gives each text a site at this start, and returns the words that are left once it's unblended.
fn kept(texts: [Text], start: Size, width: Int) -> List<Text> {
  space = dna_space(texts, width, :letters)
  var whole = Alignment(space)
  for track in 0..texts.size { whole.set(space, track, start) }

  var words = List<Text>()
  for track, choice in unblended(space, whole).windows {
    if choice is some(window) { words.push(texts[track][window..window + width]) }
  }

  words
}

test "exact words are families from three sites each, two differences and a third of the width" {
  width = each(3, 6, 9, 10, 12)
  differences = each(0..=width)
  (many, few) = each((3, 3), (9, 2), (9, 3), (60, 3), (20, 20))
  word: Text = "AGATAAGCGCTC"[..width]
  other = "CTCACCTATAGG"[..differences] + word[differences..]
  words = kept(List.filled(many, word) + List.filled(few, other), 0, width)
  if few >= 3 and differences >= 2 and 3 * differences >= width {
    expect words == List.filled(many, word) or words == List.filled(few, other)
  } else {
    expect words.size == many + few
  }
}

test "columns that vary independently don't make families" {
  spacers =
    List.filled_by(64, number => [number / 16, number / 4 % 4, number % 4].map(i => "ACGT"[i]))
  texts = spacers.map(spacer => "CA{spacer.utf8_lossy()}TG")
  expect kept(texts, 0, 7) == texts
}

test "a family that the blend had to one side is slid back" {
  flanked = List.filled_by(8, at => "{Char("ACGT"[at % 4])}ATGACACGTG")
  expect kept(flanked + List.filled(3, "CCCTTTGGAA"), 0, 10) == List.filled(8, "ATGACACGTG")
}

test "two sites overlap if they're less than a width apart, counting any gap between" {
  space = dna_space(["ACGTANCGT"], 3, :letters)
  first = aligned(space, [0])
  expect overlap(space, 0, first, aligned(space, [each(0..3)]))
  expect not overlap(space, 0, aligned(space, [2]), aligned(space, [3]))
  expect not overlap(space, 0, first, aligned(space, [none]))
}
