import random { Rng }
import ./alphabet { dna, partners_of }
import ./climb { climb_to_peak }
import ./dataset { encode }
import ./enrichment { enriched_words }
import ./guess
import ./sampler { sample }
import ./slide { best_slide }
import /support/draw { noise, plant }

test "a search keeps the best of its restarts, which each get their own guess and every sweep" {
  (restarts, sweeps) = each((1, 400), (5, 100), (40, 1))
  seed = u64(each(0..3))
  var source = random.new(seed)
  (count, length) = each((15, 80), (150, 12))  // A word's own climb tends to win in the second.
  dataset = encode(noise(edit source, count, length), dna)
  space = Space(Layout(dataset), 8, :pairs)
  words = enriched_words(space, restarts)

  var results: List<Alignment> = [climb_to_peak(space, Alignment(space))]
  for restart in 0..restarts {
    var rng = random.stream(seed, restart)
    start = if 2 * restart < restarts {
      results.push(climb_to_peak(space, best_slide(space, guess.only_at(space, words[restart]))))
      guess.around(space, words[restart])
    } else {
      guess.at_random(space, edit rng)
    }

    results.push(sample(space, start, sweeps, edit rng))
  }

  best = results.max_by(alignment => alignment.score(space)) else panic("there's a restart")
  expect search(dataset, Options { width: 8, restarts, sweeps }, seed)?.score
    == unblended(space, best).score(space) / F64(2).ln()
}

// Plants one random word in the first `count` sequences, and expects a search to report every one
// of those sites. It has few sweeps, so it can't rely on luck.
fn expect_word_found(edit rng: Rng, take texts: List<Text>, count: Size) {
  var sequences = texts
  word = noise(edit rng, 1, 16)[0]
  planted = plant(edit rng, edit sequences[..count], word)
  options = Options { width: word.size, sweeps: 2 }
  find = search(encode(sequences, dna), options, rng.next()) else panic("every sequence has room")
  for site in planted { expect find.sites.has(site) }
  expect find.score > 0.0  // So they aren't lost among chance sites.
}

test "repeats in a few sequences never hide a word that more of them share" (seed: u32) {
  var rng = random.new(seed)
  var texts = noise(edit rng, 12, 400)
  for _ in 0..rng.between(1, 3) {
    unit = noise(edit rng, 1, rng.between(1, 9))[0]
    texts.push(unit.repeat(rng.between(20, 60)))
  }

  expect_word_found(edit rng, texts, 12)
}

test "a shared word is found, whatever share of the sequences lack it" (seed: u32) {
  var rng = random.new(seed)
  texts = noise(edit rng, each(12, 60, 400), rng.between(16, 40))
  expect_word_found(edit rng, texts, 12)
}

test "with partners, a word is found on either strand, at either end or beside a gap" {
  texts: List<Text> = ["GATTACAGcc", "ccCTGTAATC", "CTGTAATCnac", "tcnGATTACAG", "GATTNCAG"]
  dataset = encode(texts, dna, partners_of(dna))
  find = search(dataset, Options { width: 8 }, u64(each(0..4))) else panic("there's room")
  expect find.sites.map(site => (site.sequence, site.start, site.end))
    == [(0, 0, 8), (1, 2, 10), (2, 0, 8), (3, 3, 11)]
  expect find.sites.map(site => site.strand == find.sites[0].strand) == [true, false, false, true]
}

// A search that sticks far below this has taken hundreds of chance sites.
test "a search of noise does at least as well as a poor choice of two sites" (seed: u32) {
  var rng = random.new(seed)
  dataset = encode(noise(edit rng, rng.between(100, 400), rng.between(8, 20)), dna)
  width = rng.between(1, 6)
  space = Space(Layout(dataset), width, :pairs)
  var pair = Alignment(space), poorest = F64.infinity()
  for first in 0..space.tracks[0].starts.size {
    for second in 0..space.tracks[1].starts.size {
      pair.set(space, 0, first)
      pair.set(space, 1, second)
      poorest = min(poorest, pair.score(space) / F64(2).ln())
    }
  }

  options = Options { width, restarts: 2, sweeps: 2 }
  find = search(dataset, options, rng.next()) else panic("every sequence has room")
  expect find.score >= poorest
}
