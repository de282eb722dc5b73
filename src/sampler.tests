import ./climb { improve, least_gain }
import ./examples { aligned, dna_space, gattacag_space }
import ./guess { at_random }
import /support/draw { noise }

test "redraws visit each alignment as often as its score says they should" {
  space = dna_space(["ACG", "CGT", "ACC"], 2, :letters)
  var weights = Map<List<Size?>, F64>()
  choices: List<Size?> = [none, 0, 1]
  for number in 0..27 {
    alignment = aligned(space, [choices[number / 9], choices[number / 3 % 3], choices[number % 3]])
    if alignment.site_count >= 2 { weights[alignment.windows] = alignment.score(space).exp() }
  }

  var current = aligned(space, [0, 0, 0]), gains = List<F32>(), rng = random.new(1)
  var visits = Map<List<Size?>, Int>()
  for step in 0..30_000 {
    redraw(space, edit current, step % 3, edit gains, edit rng)
    visits.increment(current.windows)
  }

  expect visits.size == weights.size
  total = weights.values().sum()
  for windows, weight in weights {
    expect (F64(visits.get(windows) else 0) / 30_000.0 - weight / total).abs() < 0.01
  }
}

test "sampling gets from a wrong guess to the shared word" {
  space = gattacag_space()
  var rng = random.new(each(0..5))
  expect sample(space, aligned(space, [0, 5, 0, 4, 1]), 100, edit rng).windows == [2, 3, 4, 2, none]
}

test "sampling ends on a peak that's at least as high as every climb along the way" {
  sweeps = each(7, 125)
  var rng = random.new(each(0..6))
  space = dna_space(noise(edit rng, 60, 40), 8, :pairs)
  var current = at_random(space, edit rng), gains = List<F32>()
  var replay = copy rng
  var best = sample(space, current, sweeps, edit rng)

  for sweep in 1..=sweeps {
    for track in 0..60 { redraw(space, edit current, track, edit gains, edit replay) }
    if sweep % sweeps_per_climb == 0 or sweep == sweeps {
      expect climb_briefly(space, current, edit gains).score(space)
        <= best.score(space) + least_gain
    }
  }

  expect replay.next() == rng.next()  // So it made as many redraws as this did.
  expect not improve(space, edit best, edit gains)
}
