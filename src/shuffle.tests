import ./alphabet { dna, hidden, partners_of }
import ./copies { find_copies }
import ./dataset { encode }
import ./masking { mask }
import /support/counts { counts_of }
import /support/draw { Letter, noise, texts_of }

fn sorted_pairs(codes: [u8]) -> List<(u8, u8)> {
  var pairs = List<(u8, u8)>()
  for at in 1..codes.size { pairs.push((codes[at - 1], codes[at])) }
  pairs.sorted()
}

test "a shuffle keeps each sequence's gaps and composition" (
  sequences: List<List<Letter>>,
  seed: u32,
) {
  background = each(Background.all)
  dataset = encode(texts_of(sequences), dna)
  var rng = random.new(seed)
  control = shuffled(Masking(dataset), background, edit rng)
  expect control.sequences.size == sequences.size
  for sequence, before in dataset.sequences {
    after = control.sequences[sequence]
    expect after.map(code => code == hidden) == before.map(code => code == hidden)
    expect after.sorted() == before.sorted()
    if background is :pairs { expect sorted_pairs(after) == sorted_pairs(before) }
  }
}

// Returning the data unchanged would meet the claim on `shuffled`, and leave the motif in a trial.
test "each stretch is shuffled by itself, and all the way along" {
  background = each(Background.all)
  symbol_count = each(4, 20, 128)
  var rng = random.new(1)
  var before = List.filled_by(3000, _ => u8(rng.below(symbol_count)))
  before[1000] = hidden

  dataset = Dataset { symbol_count, sequences: [before, before] }
  control = shuffled(Masking(dataset), background, edit rng)
  expect control.sequences[0] != control.sequences[1]
  for after in control.sequences {
    for (start, end) in [(0, 1000), (1001, 3000)] {
      expect after[start..end].sorted() == before[start..end].sorted()
      expect (sorted_pairs(after[start..end]) == sorted_pairs(before[start..end]))
        == (background is :pairs)
    }

    for start in 0..3000 by 20 { expect after[start..start + 20] != before[start..start + 20] }
  }
}

// Tries every word of this length over A, C and G.
fn count_orders(codes: [u8], background: Background) -> Int {
  var count = 0
  for number in 0..3.pow(codes.size) {
    word = List.filled_by(codes.size, at => u8(number / 3.pow(at) % 3))
    count += Int(match background {
      :letters => word.sorted() == codes.sorted()
      :pairs => word[0] == codes[0] and sorted_pairs(word) == sorted_pairs(codes)
    })
  }

  count
}

test "every allowed order comes up about equally often" {
  (background, text) = each(
    (Background.letters, "AACG"),
    (Background.pairs, "ACAGCAAG"),
    (Background.pairs, "ACCAGCA"),
  )

  dataset = encode([text], dna)
  orders = count_orders(dataset.sequences[0], background)
  var rng = random.new(1), seen = Map<List<u8>, Int>()
  for _ in 0..400 * orders {
    seen.increment(shuffled(Masking(dataset), background, edit rng).sequences[0])
  }

  expect orders > 1 and seen.size == orders
  expect seen.all((_, times) => 320 <= times <= 480)  // This is four standard deviations.
}

test "masking a shuffle's copies would hide nothing that isn't masked already" (seed: u32) {
  var rng = random.new(seed)
  sequences = List.filled_by(3, _ => List.filled_by(rng.below(80), _ => {
    if rng.chance(0.05) { hidden } else { u8(rng.below(4)) }
  }))

  dataset = Dataset { symbol_count: 4, sequences, partners: each(none, partners_of(dna)) }
  width = rng.between(1, 6)
  within = rng.between(0, width / 2)
  patterns = noise(edit rng, 2, width).map(word => counts_of(word))
  var masking = Masking(dataset)
  for counts in patterns { masking.add_copies(counts, within) }

  background = each(Background.all)
  control = shuffled(masking, background, edit rng)
  var uncovered = copy dataset
  for sequence, codes in control.sequences {
    expect background is :letters
      or sorted_pairs(codes) == sorted_pairs(masking.remaining.sequences[sequence])
    for at, code in codes {
      if code != hidden { uncovered.sequences[sequence][at] = code }
    }
  }

  var masked_again = copy control
  for counts in patterns {
    mask(edit masked_again, find_copies(uncovered, counts, within))
  }

  expect masked_again == control
}

test "every order that makes no copy comes up about equally often" {
  dataset = encode(["ACAGAAC"], dna)
  var masking = Masking(dataset)
  masking.add_copies(counts_of("ACA"), 0)
  expect masking.remaining == encode(["NNNGAAC"], dna)
  var rng = random.new(1), seen = Map<Text, Int>()
  for _ in 0..400 * 8 {
    codes = shuffled(masking, :letters, edit rng).sequences[0]
    seen.increment(codes[3..].map(code => "ACGT"[code]).utf8_lossy())
  }

  // ACAG and GACA hold a copy, and CAAG and CAGA would finish one that starts under the mask.
  expect seen.keys().sorted() == ["AACG", "AAGC", "ACGA", "AGAC", "AGCA", "CGAA", "GAAC", "GCAA"]
  expect seen.all((_, times) => 320 <= times <= 480)
}

test "a stretch that's too long to come out free of copies is still mixed all the way along" {
  var rng = random.new(1), before = List<u8>()
  while before.size < 3000 {
    before.push(u8(rng.below(4)))
    if before.ends_with([0, 1, 2]) { _ = before.pop() }
  }

  dataset = Dataset { symbol_count: 4, sequences: [before] }
  var masking = Masking(dataset)
  masking.add_copies(counts_of("ACG"), 0)
  after = shuffled(masking, each(Background.all), edit rng).sequences[0]
  expect not after.contains([0, 1, 2])
  for start in 0..3000 by 20 { expect after[start..start + 20] != before[start..start + 20] }
}
