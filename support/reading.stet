// Reads a motif's sites as a caller would, with none of the package's own code.

import motif { Motif, Site }

// Returns the reverse complement of DNA in either case. Any other letter is its own partner.
pub fn turned(letters: [u8]) -> List<u8> {
  letters.reversed().map(letter => {
    if "ACGTacgt".find(letter) is some(at) { "TGCAtgca"[at] } else { letter }
  })
}

pub fn read_site(sequence: [u8], site: Site) -> List<u8> {
  letters = sequence[site.start..site.end]
  if site.strand is :forward { copy letters } else { turned(letters) }
}

// Writes each site as "sequence: start..end strand".
pub fn places(found: Motif) -> List<Text> {
  found.sites.map(site => "{site.sequence}: {site.start}..{site.end} {site.strand}")
}
