import ./examples { aligned, gattacag_space }

test "a climb slides sites that are all off by the same amount, and drops one that doesn't fit" {
  space = gattacag_space()
  off = each(-2..=2)
  var gains = List<F32>()
  peak = climb_briefly(space, aligned(space, [2 + off, 3 + off, 4 + off, 2 + off, 0]), edit gains)
  expect peak.windows == [2, 3, 4, 2, none]
}
