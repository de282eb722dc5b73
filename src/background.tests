import ./alphabet { dna, partners_of }
import ./dataset { encode }

fn fit_dna(texts: [Text], background: Background) -> Model {
  fit(Layout(encode(texts, dna)), background)
}

test "frequencies leave out hidden positions, and give an unseen symbol a chance" {
  model = fit_dna(["AANNA", "C"], :letters)
  expect model.frequencies == [4.0 / 8.0, 2.0 / 8.0, 1.0 / 8.0, 1.0 / 8.0]
  expect model.log_probability(0, [0, 1, 3]).exp().is_near(0.5 * 0.25 * 0.125, 1e-12)
}

test "a pair isn't counted across a gap, or from one sequence to the next" {
  // The only pair is one AA, and A is half of the 200 made-up observations.
  model = fit_dna(["AANNA", "C"], :pairs)
  expect model.log_probability(0, [0, 0]).exp().is_near(0.5 * 101.0 / 201.0, 1e-12)
  expect model.log_probability(0, [0, 1]).exp().is_near(0.5 * 50.0 / 201.0, 1e-12)
}

test "the order of a pair matters" {
  model = fit_dna(["AC", "AC", "AC"], :pairs)
  expect model.log_probability(0, [0, 1]) > model.log_probability(0, [1, 0])
}

test "the chances of all the words of one length add up to 1" {
  model = fit_dna([each("", "A", "CACACAGGNT")], each(Background.all))
  var total = 0.0
  for word in 0..64 {
    total += model.log_probability(0, [u8(word / 16), u8(word / 4 % 4), u8(word % 4)]).exp()
  }

  expect total.is_near(1.0, 1e-12)
}

test "on both strands, a word is as likely as its reverse complement, and the chances add up to 1" {
  partners = partners_of(dna) else panic("DNA has partners")
  dataset = encode([each("", "A", "CACACAGGNT")], dna, partners)
  model = fit(Layout(dataset), each(Background.all))
  var total = 0.0
  for number in 0..64 {
    word = [u8(number / 16), u8(number / 4 % 4), u8(number % 4)]
    expect model.log_probability(0, word)
      == model.log_probability(0, partners.reverse_complement(word))
    total += model.log_probability(0, word).exp()
  }

  expect total.is_near(1.0, 1e-12)
  expect model.log_probability(0, List.filled(5000, u8(1))).is_finite()
}

test "sequences that differ no more than chance share one background" {
  model = fit_dna(["AACGT", "ACCGT", "ACGGT"], each(Background.all))
  expect model.log_probability(0, [0, 0, 1]) == model.log_probability(each(1, 2), [0, 0, 1])
}

test "sequences that differ widely each get nearly their own shares, and those explain their pairs" {
  model = fit_dna(["AATT".repeat(500), "", "CCGG".repeat(500)], each(Background.all))
  expect model.log_probability(0, [0, 3, 3]).exp().is_near(0.125, 0.01)
  expect model.log_probability(2, [0, 3, 3]).exp() < 1e-9
  expect model.log_probability(1, [0, 3, 1]).exp().is_near(1.0 / 64.0, 0.01)
}
