import ./examples { aligned, dna_space }

test "a slide drops a site rather than move it past an end or across a gap" {
  space = dna_space(["ACG", "ACNGT", "ACG"], 2, :letters)
  expect slid(space, aligned(space, [0, 0, 1]), 1).windows == [1, none, none]
  expect slid(space, aligned(space, [0, 1, 1]), -1).windows == [none, none, 0]
}
