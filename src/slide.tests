import ./alphabet { dna }
import ./dataset { encode }
import ./examples { aligned }

test "a slide drops a site rather than move it past an end or across a gap" {
  space = Space(encode(["ACG", "ACNGT", "ACG"], dna), 2, :letters)
  expect slid(space, aligned(space, [0, 0, 1]), 1).windows == [1, none, none]
  expect slid(space, aligned(space, [0, 1, 1]), -1).windows == [none, none, 0]
}
