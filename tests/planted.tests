// Makes random sequences, hides motifs in them at known places, and reads them plainly.

import motif { Motif, Options, Site }
import random { Rng }

pub fn noise(edit rng: Rng, count: Size, length: Size, letters: Str = "ACGT") -> List<Text> {
  List.filled_by(count, _ => {
    List.filled_by(length, _ => letters[rng.below(letters.size)]).utf8_lossy()
  })
}

// Writes `word` somewhere between `from` and `to` in each of the sequences. Each copy has one of
// its letters drawn again from `letters`.
pub fn plant(
  edit rng: Rng,
  edit sequences: [Text],
  word: Str,
  from: Size,
  to: Size,
  letters: Str = "ACGT",
) -> List<Site> {
  var sites = List<Site>()
  for sequence in 0..sequences.size {
    start = rng.between(from, to - word.size)
    var bytes = copy sequences[sequence].bytes
    bytes[start..start + word.size].copy_from(word.bytes)
    bytes[start + rng.below(word.size)] = letters[rng.below(letters.size)]
    sequences[sequence] = bytes.utf8_lossy()
    sites.push(Site { sequence, start, end: start + word.size })
  }

  sites
}

// Returns the reverse complement of DNA in either case. Any other letter is its own partner.
pub fn turned(letters: [u8]) -> List<u8> {
  letters.reversed().map(letter => {
    if "ACGTacgt".find(letter) is some(at) { "TGCAtgca"[at] } else { letter }
  })
}

pub fn read_site(sequence: [u8], site: Site) -> List<u8> {
  letters = sequence[site.start..site.end]
  if site.strand is :forward { copy letters } else { turned(letters) }
}

// Returns every run that `mask_within` has to mask, going by the letters alone.
pub fn plain_copies(found: Motif, sequences: [Text], options: Options) -> List<Site> {
  within = options.mask_within else return []
  consensus = found.consensus()
  var copies = List<Site>()
  for sequence, text in sequences {
    for start in 0..text.size - options.width + 1 {
      run = text.bytes[start..start + options.width]
      if run.any(letter => options.alphabet.index_of(letter) is none) { continue }
      if distance(run, consensus) <= within
          or (options.strands is :both and distance(turned(run), consensus) <= within) {
        copies.push(Site { sequence, start, end: start + options.width })
      }
    }
  }

  copies
}

fn distance(run: [u8], word: [u8]) -> Int {
  var different = 0
  for column, letter in run {
    if not [letter].equals_no_case_ascii([word[column]]) { different += 1 }
  }

  different
}
