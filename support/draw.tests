import ./reading { read_site }

test "a planted word is where it's said to be, and nothing else changes" (seed: u32) {
  var rng = random.new(seed), sequences = List.filled(5, "n".repeat(12))
  sites = plant(edit rng, edit sequences, "GAT.ACC", strands: each(Strands.all))
  expect sites.map(site => site.sequence) == [0, 1, 2, 3, 4]
  for sequence, text in sequences {
    word = read_site(text, sites[sequence])
    expect word.starts_with("GAT") and "ACGT".has(word[3]) and word.ends_with("ACC")
    expect text.size == 12 and text.count("n") == 5
  }
}

test "a changed column always differs from the word, and a redrawn one may" {
  (redrawn, changed) = each((0, 0), (2, 0), (0, 2), (1, 1))
  var rng = random.new(1), sequences = List.filled(200, "n".repeat(4))
  _ = plant(edit rng, edit sequences, "AAAA", redrawn, changed)
  differences = sequences.map(text => 4 - text.count("A"))
  expect differences.min() == changed and differences.max() == redrawn + changed
}

test "a word is planted on both strands, and on either side of a site that it keeps clear of" {
  var rng = random.new(1), sequences = List.filled(50, "n".repeat(6))
  middles = List.filled_by(50, sequence => Site { sequence, start: 2, end: 4 })
  _ = plant(edit rng, edit sequences, "AC", strands: :both, clear_of: middles)
  expect Set.of(sequences).keys().sorted() == ["ACnnnn", "GTnnnn", "nnnnAC", "nnnnGT"]
}
