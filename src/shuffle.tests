import ./alphabet { dna, hidden }
import ./dataset { encode }

type Letter = a | c | g | t | n

fn dataset_of(sequences: [List<Letter>]) -> Dataset {
  encode(sequences.map(letters => letters.map(letter => letter.name).join("")), dna)
}

fn sorted_pairs(codes: [u8]) -> List<(u8, u8)> {
  var pairs = List<(u8, u8)>()
  for at in 1..codes.size { pairs.push((codes[at - 1], codes[at])) }
  pairs.sorted()
}

test "a shuffle keeps each sequence's gaps and composition" (
  sequences: List<List<Letter>>,
  seed: u32,
) {
  background = each(Background.all)
  dataset = dataset_of(sequences)
  var rng = random.new(seed)
  control = shuffled(dataset, background, edit rng)
  expect control.sequences.size == sequences.size
  for sequence, before in dataset.sequences {
    after = control.sequences[sequence]
    expect after.map(code => code == hidden) == before.map(code => code == hidden)
    expect after.sorted() == before.sorted()
    if background is :pairs { expect sorted_pairs(after) == sorted_pairs(before) }
  }
}

// Returning the data unchanged would meet the claim on `shuffled`, and leave the motif in a trial.
test "each stretch is shuffled by itself, and all the way along" {
  background = each(Background.all)
  symbol_count = each(4, 20, 128)
  var rng = random.new(1)
  var before = List.filled_by(3000, _ => u8(rng.below(symbol_count)))
  before[1000] = hidden

  dataset = Dataset { symbol_count, sequences: [before, before] }
  control = shuffled(dataset, background, edit rng)
  expect control.sequences[0] != control.sequences[1]
  for after in control.sequences {
    for (start, end) in [(0, 1000), (1001, 3000)] {
      expect after[start..end].sorted() == before[start..end].sorted()
      expect (sorted_pairs(after[start..end]) == sorted_pairs(before[start..end]))
        == (background is :pairs)
    }

    for start in 0..3000 by 20 { expect after[start..start + 20] != before[start..start + 20] }
  }
}

// Tries every word of this length over A, C and G.
fn count_orders(codes: [u8], background: Background) -> Int {
  var count = 0
  for number in 0..3.pow(codes.size) {
    word = List.filled_by(codes.size, at => u8(number / 3.pow(at) % 3))
    count += Int(match background {
      :letters => word.sorted() == codes.sorted()
      :pairs => word[0] == codes[0] and sorted_pairs(word) == sorted_pairs(codes)
    })
  }

  count
}

test "every allowed order comes up about equally often" {
  (background, text) = each(
    (Background.letters, "AACG"),
    (Background.pairs, "ACAGCAAG"),
    (Background.pairs, "ACCAGCA"),
  )

  dataset = encode([text], dna)
  orders = count_orders(dataset.sequences[0], background)
  var rng = random.new(1), seen = Map<List<u8>, Int>()
  for _ in 0..400 * orders {
    seen.increment(shuffled(dataset, background, edit rng).sequences[0])
  }

  expect orders > 1 and seen.size == orders
  expect seen.all((_, times) => 320 <= times <= 480)  // This is four standard deviations.
}
