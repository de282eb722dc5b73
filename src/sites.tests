import ./alphabet { dna, partners_of }
import ./dataset { encode }

test "a site can start wherever it meets neither a hidden position nor the end" (
  is_hidden: List<Bool>,
) {
  width = each(1..5)
  codes = is_hidden.map(hide => if hide { hidden } else { u8(0) })
  var expected = List<Size>()
  for start in 0..codes.size - width + 1 {
    if not codes[start..start + width].has(hidden) { expected.push(start) }
  }

  expect open_starts(codes, width) == expected
}

expect open_starts([0, 1, 2], 3) == [0]
expect open_starts([0, 1, 2], Int.max_value()).is_empty()

const two_sites = [Site { sequence: 0, start: 1, end: 3 }, Site { sequence: 2, start: 2, end: 4 }]

test "a column counts one symbol from each site" {
  dataset = encode(["ACGT", "AAAA", "TTCA"], dna)
  expect count_column(dataset, two_sites, 0) == [0, 2, 0, 0]
  expect count_column(dataset, two_sites, 1) == [1, 0, 1, 0]
}

test "a reverse site is read backwards, with each symbol's partner" {
  dataset = encode(["ACGT", "AAAA", "TTCA"], dna, partners_of(dna))
  sites = [two_sites[0], Site { ..two_sites[1], strand: :reverse }]
  expect sites.map(site => word_at(dataset, site)) == [[1, 2], [3, 2]]
  expect count_column(dataset, sites, 0) == [0, 1, 0, 1]
  expect count_column(dataset, sites, 1) == [0, 0, 2, 0]
}
