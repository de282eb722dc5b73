import ./alphabet { dna }
import ./dataset { encode }
import ../tests/planted { noise }

test "a search keeps the best of its restarts, which each get their own guess and every sweep" {
  (restarts, sweeps) = each((1, 400), (5, 100), (40, 1))
  seed = u64(each(0..3))
  var source = random.new(seed)
  dataset = encode(noise(edit source, 15, 80), dna)
  space = Space(dataset, 8, :pairs)
  words = guess.enriched_words(space, restarts)

  var best = -F64.infinity()
  for restart in 0..restarts {
    var rng = random.stream(seed, restart)
    start = if 2 * restart < restarts {
      guess.around(space, words[restart])
    } else {
      guess.at_random(space, edit rng)
    }

    best = max(best, sample(space, start, sweeps, edit rng).score(space))
  }

  expect search(dataset, Options { width: 8, restarts, sweeps }, seed)?.score == best / F64(2).ln()
}
