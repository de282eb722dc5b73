// A plain model of what `mask_within` masks. It shares no code with src/copies.stet, so that one
// slip can't change both.

import motif { Motif, Options, Site }
import ./reading { turned }

// Returns every run that `mask_within` has to mask, going by the letters alone.
pub fn plain_copies(found: Motif, sequences: [Text], options: Options) -> List<Site> {
  within = options.mask_within else return []
  consensus = found.consensus()
  var copies = List<Site>()
  for sequence, text in sequences {
    for start in 0..text.size - options.width + 1 {
      run = text.bytes[start..start + options.width]
      if run.any(letter => options.alphabet.index_of(letter) is none) { continue }
      if distance(run, consensus) <= within
          or (options.strands is :both and distance(turned(run), consensus) <= within) {
        copies.push(Site { sequence, start, end: start + options.width })
      }
    }
  }

  copies
}

fn distance(run: [u8], word: [u8]) -> Int {
  var different = 0
  for column, letter in run {
    if not [letter].equals_no_case_ascii([word[column]]) { different += 1 }
  }

  different
}
