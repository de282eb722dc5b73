test "each window gets the score that adding up its columns gives" (seed: u32, windows: u8) {
  var rng = random.new(seed)
  symbol_count = each(1, 4, 8, 9, 20)
  stride = stride_for(symbol_count)
  width = rng.between(1, 12)
  codes = List.filled_by(Int(windows) + width - 1, _ => u8(rng.below(symbol_count)))
  scores = List.filled_by(width * stride, _ => F32(rng.normal()))
  var totals = List.filled(windows, F32(1))
  add_window_scores(codes, scores, stride, edit totals)

  for start, total in totals {
    var expected = F32(1)
    for column in 0..width { expected += scores[column * stride + codes[start + column]] }
    expect total == expected
  }
}

test "positions are drawn in proportion to their weights, however large or small those are" {
  // These are in the first block, on both sides of a boundary, and in a last block that's short.
  shares = Map.of_pairs([(0, 0.1), (31, 0.2), (32, 0.3), (69, 0.4)])
  scale = each(0.0, 2000.0, -2000.0)
  logs = List.filled_by(70, at => F32(scale + (shares.get(at)?.ln() else -500.0)))
  var rng = random.new(1), seen = Map<Int, Int>()
  for _ in 0..4000 {
    var weights = copy logs
    seen.increment(draw(edit weights, edit rng))
  }

  expect seen.size == shares.size
  for at, share in shares {
    expect (F64(seen.get(at) else 0) / 4000.0 - share).abs() < 0.03
  }
}

test "the first of the largest values is found, in any block" {
  first = each(0..70)
  values = List.filled_by(70, at => F32(if at == first or at == 69 { -1 } else { -2 }))
  expect find_largest(values) == first
}
