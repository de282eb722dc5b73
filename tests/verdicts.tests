import motif { Background, Options, Strands, discover }
import random
import /support/draw { noise, plant }

test "a planted motif convinces, and what's left once it's masked doesn't" {
  var rng = random.new(1)
  var sequences = noise(edit rng, 15, 50)
  _ = plant(edit rng, edit sequences, "TGACGTCATC", redrawn: 1)
  found = discover(sequences, Options { width: 10, motifs: 2, restarts: 2, sweeps: 20 })
  expect found.map(one => one.verdict) == [:convincing, :unconvincing]
  expect found[0].p_value() == 1.0 / 20.0 and found[1].p_value() > 1.0 / 20.0

  // Each trial is a different shuffle.
  expect found.all(one => Set.of(one.shuffled_scores.map(score => score.bits())).size == 19)
}

test "more trials give a smaller p-value" {
  var rng = random.new(1)
  var sequences = noise(edit rng, 15, 30)
  _ = plant(edit rng, edit sequences, "TGACGTCATC", redrawn: 1)
  trials = each(1, 99, 999)
  found = discover(sequences, Options { width: 10, trials, restarts: 1, sweeps: 1 })[0]
  expect found.verdict == :convincing and found.p_value() == 1.0 / F64(trials + 1)
}

test "a pattern that no shuffle can destroy ties with every trial, and doesn't convince" {
  (text, background) = each(("AAAAAAAA", Background.letters), ("ACACACAC", Background.pairs))
  found = discover([text, text, text], Options { width: 8, background, sweeps: 5 })
  expect found[0].shuffled_scores == List.filled(19, found[0].score)
  expect found[0].verdict == :unconvincing and found[0].p_value() == 1.0
}

// These two can agree on an A and a G at best. Two of the shuffles do, in other columns.
test "a trial that has the same pattern in another order is a tie" {
  found = discover(["CAGT", "GAGA"], Options { width: 4, background: :letters })[0]
  expect found.shuffled_scores.count(score => (score - found.score).abs() < 1e-12) == 2
  expect found.verdict == :unconvincing and found.p_value() == 3.0 / 20.0
}

// Small data has few possible scores, so many trials tie, by sums that round differently.
test "rounding never decides a verdict or a p-value" (seed: u32, background: Background) {
  var rng = random.new(seed)
  sequences = noise(edit rng, rng.between(2, 4), rng.between(4, 10))
  options = Options { width: rng.between(2, 4), background, motifs: 2, restarts: 1, sweeps: 2 }
  for found in discover(sequences, options) {
    not_beaten = found.shuffled_scores.count(score => score > found.score - 1e-9)
    clearly_beaten = found.shuffled_scores.count(score => score < found.score - 1e-5)
    expect F64(1 + not_beaten) / 20.0 <= found.p_value() <= F64(20 - clearly_beaten) / 20.0
    expect (found.verdict is :convincing) == (found.p_value() == 1.0 / 20.0)
  }
}

test "noise is equally likely to take each rank among its shuffles" {
  set_time_limit(120s)
  (background, strands) = (each(Background.all), each(Strands.all))
  options = Options { width: 5, background, strands, trials: 3, restarts: 2, sweeps: 3 }
  var rng = random.new(1), times_ranked = [0; 4]
  for seed in 0..200 {
    one = discover(noise(edit rng, 6, 25), Options { ..options, seed })[0]
    better = one.shuffled_scores.count(score => score - one.score > 1e-6)
    as_good = one.shuffled_scores.count(score => one.score - score <= 1e-6)
    expect (one.verdict is :convincing) == (as_good == 0)
    expect one.p_value() == F64(as_good + 1) / 4.0

    // Partners are equally common on both strands together, so there many more scores tie. A
    // verdict counts a tie against the find, and this gives it any of the tied ranks.
    rank = if strands is :both { rng.between(better, as_good) } else { as_good }
    times_ranked[rank] += 1
  }

  expect times_ranked.all(times => 32 <= times <= 68)  // This is three standard deviations.
}

test "runs of one letter pass for a motif against single letters, but not against pairs" {
  var rng = random.new(1)
  sequences = noise(edit rng, 20, 50).map(text => {
    var bytes = copy text.bytes
    for at in 1..bytes.size {
      if rng.chance(0.6) { bytes[at] = bytes[at - 1] }
    }

    bytes.utf8_lossy()
  })

  options = Options { width: 8, restarts: 2, sweeps: 10 }
  expect discover(sequences, Options { ..options, background: :letters })[0].verdict == :convincing
  expect discover(sequences, Options { ..options, background: :pairs })[0].verdict == :unconvincing
}

test "a later motif's trials shuffle only what the earlier one left" {
  sequences: List<Text> = ["AAAANCCCC", "AAAANCCCC", "AAAANCCCC", "AAAA"]
  found = discover(sequences, Options { width: 4, motifs: 2, background: :letters, sweeps: 5 })
  expect found.size == 2 and found[0].score != found[1].score
  expect found.all(one => one.shuffled_scores == List.filled(19, one.score))
}
