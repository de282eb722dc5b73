// Checks what a caller gets by masking each motif's other copies.

import motif { Motif, Options, discover }
import /support/reading { places }

const plain = Options { width: 6, motifs: 2, background: :letters }
const within_one = Options { ..plain, mask_within: 1 }

fn headline(found: Motif) -> Text { "{found.consensus()} {found.score.to_fixed(4)}" }

const with_near_copies: List<Text> = [
  "GATTACNGATTAGNCCGTGG", "GATTACNGATTAGNCCGTGA", "GATTACNGATTAG", "GATTAC",
]

test "a motif's copies don't come back as the next motif" {
  found = discover(with_near_copies, within_one)
  expect found.map(one => headline(one)) == ["GATTAC 18.3222", "CCGTGA 3.5665"]
  expect places(found[0]) == List.filled_by(4, sequence => "{sequence}: 0..6 forward")
  expect places(found[1]) == ["0: 14..20 forward", "1: 14..20 forward"]
}

test "a run that's too far from the consensus comes back, as it does without the option" {
  found = discover(with_near_copies, each(plain, Options { ..plain, mask_within: 0 }))
  expect found[0] == discover(with_near_copies, within_one)[0]
  expect headline(found[1]) == "GATTAG 10.5595"
  expect places(found[1]) == ["0: 7..13 forward", "1: 7..13 forward", "2: 7..13 forward"]
}

const with_reverse_copies: List<Text> = [
  "GATTACNCTAATCNCCGTGG", "GATTACNCTAATCNCCGTGA", "GATTACNCTAATC", "GATTAC",
]

test "on the given strand, a copy is only read forward" {
  found = discover(with_reverse_copies, within_one)
  expect found.map(one => headline(one)) == ["GATTAC 18.1532", "CTAATC 10.8970"]
  expect places(found[1]) == ["0: 7..13 forward", "1: 7..13 forward", "2: 7..13 forward"]
}

test "on both strands, a run whose reverse complement is close is a copy" {
  found = discover(with_reverse_copies, Options { ..within_one, strands: :both })
  expect found.map(one => headline(one)) == ["GATTAC 13.9605", "CCACGG 1.7123"]
  expect places(found[1]) == ["0: 14..20 reverse", "1: 14..20 reverse"]
  expect found[1].words == ["CCACGG", "TCACGG"]
}

test "copies that overlap are all masked" {
  options = Options { ..plain, width: 4, mask_within: 0 }
  found = discover(["ACACACGGTA", "ACACNCGGTT", "ACAC", "ACAC"], options)
  expect found.map(one => headline(one)) == ["ACAC 6.3299", "GGTA 0.4557"]
  expect found[0].sites.size == 4
  expect places(found[1]) == ["0: 6..10 forward", "1: 6..10 forward"]
  expect found[1].words == ["GGTA", "GGTT"]
}

test "a run with an ambiguous letter isn't a copy" {
  found = discover(["GATTACNATTACGTGG", "GATTACNACGTGG", "GATTAC", "GATTAC"], within_one)
  expect found.map(one => headline(one)) == ["GATTAC 18.9699", "ACGTGG 3.5512"]
  expect places(found[1]) == ["0: 10..16 forward", "1: 7..13 forward"]
}

test "when every run is a copy, there's no room for a second motif" {
  found = discover(with_near_copies, Options { ..plain, mask_within: each(6, 7, Int.max_value()) })
  expect found == discover(with_near_copies, plain)[..1]
}

// Sequence 4 has a copy of CCGTGA that starts on the last letter of GATTAC's site.
test "a copy that overlaps an earlier motif's site is still masked" {
  sequences: List<Text> = [
    "GATTACNCCGTGA", "GATTACNCCGTGA", "GATTACNCCGTGA", "GATTACNTGATTT", "GATTACCGTGATTT",
  ]

  found = discover(sequences, Options { ..plain, motifs: 3 })
  expect found.map(one => one.consensus()) == ["GATTAC", "CCGTGA", "TGATTT"]
  expect discover(sequences, Options { ..plain, motifs: 3, mask_within: 0 }) == found[..2]
}

test "a site is masked even if it's too far from the consensus to be a copy" {
  found = discover(["GATTAC", "GATTAC", "GATTAG", "GATTAT"], Options { ..plain, mask_within: 0 })
  expect found.size == 1 and found[0].sites.size == 4
}
