// Looks for three motifs in sequences that hold only two.

import motif { Motif }

// The planted copies are in upper case for you to see. The search ignores case.
const sequences: List<Text> = [
  "ggatcacagtctacactgCGACGTCATCGAccggccCCATAAGGTTAAgagagggtgcttcagagtatgt",
  "cactgggtaggatacggTGTCGTCATCGAcaatacggttcaatgccctactgcatgctcttgtggttcat",
  "tgcatggagagggtgggcatgTGACGTCATAGAggcccgtgatctggacctccCCAAAAGGTTAGattgt",
  "gagtgtagagaggggcttgtccttccagatagcgtttctgtttcggtgtaggtgctaatcgactatgcta",
  "ctgcTGTCGTCATCGAtggcaagtacattttttcgtagatCCATAAAGTTAGcgaaagtattaaacacgt",
  "acaatagaatcatagttggacgcTGACGGCATCGAccagaaaatCCATAAGGTTGGaatcctgcgggttc",
  "gacctTGAAGTCATCGAttgtgttacccagttcgagcgcatagggaattcaggtccacacatggctggat",
  "catgatattcaagaactaTGACGTCATCAAaacctccagaacaGCATAAGGTTAGacgtagtgccatcat",
  "cacggaatgtagcatcaatgaTGTCGTCATCGAaaaaacgtgactcgcggCCATAAGTTTAGgtcttcta",
  "aactacaactgttccgcggcggcattgcccttaactagcgttacGCATAAGGTTAGtactgacggaaagt",
  "caaaggctaacgttattccgtgTGACGTCATGGAccatACATAAGGTTAGacagctcgagaatcagcttc",
  "caagTAACGTCATCGAggctactttaagcattgatgaatCCATACGGTTAGatactcgacgattctcatg",
  "agttTGACGTCATCCActtacattttacgcgctagcttcgctggaactaatatccatgtctcagaactag",
  "gccgTGACGCCATCGAgaatcctaaactccgacatgagttaagCCATGAGGTTAGgtctgatactaaaag",
]

fn main() {
  for found in motif.discover(sequences, motif.Options { width: 12, motifs: 3 }) {
    Console.print("{found.consensus()} is {found.verdict}")
    Console.print("  {found.score.to_fixed(1)} bits, p = {found.p_value().to_fixed(2)}")
    print_counts(found)
    print_sites(found)
  }
}

fn print_counts(found: Motif) {
  for index, symbol in found.symbols.bytes {
    cells = found.counts.map(column => "{column[index]}".pad_start(3))
    Console.print("  {Char(symbol)}{cells.join("")}")
  }
}

fn print_sites(found: Motif) {
  for site in found.sites {
    letters = sequences[site.sequence][site.start..site.end]
    Console.print("  {letters} in sequence {site.sequence} at {site.start}")
  }
}
