// Draws sequences for the tests, checks/ and bench/, and plants words in them.

import motif { Site, Strand, Strands }
import random { Rng }
import ./reading { turned }

pub fn noise(edit rng: Rng, count: Size, length: Size, letters: Str = "ACGT") -> List<Text> {
  require letters.size >= 1

  List.filled_by(count, _ => {
    List.filled_by(length, _ => letters[rng.below(letters.size)]).utf8_lossy()
  })
}

// Each sequence has its own share of G and C, from 20% to 80%.
pub fn uneven_noise(edit rng: Rng, count: Size, length: Size) -> List<Text> {
  List.filled_by(count, _ => {
    share = 0.2 + 0.6 * rng.float()
    List
      .filled_by(length, _ => (if rng.chance(share) { "GC" } else { "AT" })[rng.below(2)])
      .utf8_lossy()
  })
}

// Writes `word` at a random place in each sequence, on one of `strands`, and returns those places.
// None overlaps a site in `clear_of`.
//
// Each time, the word's dots and `redrawn` of its columns get any of `letters`, which may be the
// one that they had. `changed` more columns get a different one.
pub fn plant(
  edit rng: Rng,
  edit sequences: [Text],
  word: Str,
  redrawn: Size = 0,
  changed: Size = 0,
  letters: Str = "ACGT",
  strands: Strands = :given,
  clear_of: [Site] = [],
) -> List<Site> {
  require letters.size >= 1, redrawn + changed <= word.size
  require changed == 0 or any letter in letters.bytes { letter != letters[0] }
  require every text in sequences { word.size <= text.size }

  var sites = List<Site>()
  for sequence, edit text in sequences {
    taken = clear_of.filter(site => site.sequence == sequence)
    start = free_start(edit rng, text.size, word.size, taken)
    end = start + word.size
    variant = varied(edit rng, word, redrawn, changed, letters)
    strand: Strand = if strands is :both and rng.chance(0.5) { :reverse } else { :forward }
    written = if strand is :forward { variant } else { turned(variant) }
    text = text[..start] + written.utf8_lossy() + text[end..]
    sites.push(Site { sequence, start, end, strand })
  }

  sites
}

fn free_start(edit rng: Rng, length: Size, width: Size, taken: [Site]) -> Size {
  starts = List.filled_by(length - width + 1, start => start)
  free = starts.filter(start => taken.all(site => start + width <= site.start or site.end <= start))
  rng.choice(free) else panic("there's no room for the word")
}

fn varied(edit rng: Rng, word: [u8], redrawn: Size, changed: Size, letters: [u8]) -> List<u8> {
  picked = rng.sample(List.filled_by(word.size, column => column), redrawn + changed)
  List.filled_by(word.size, column => {
    if word[column] == '.' or picked[..redrawn].has(column) {
      letters[rng.below(letters.size)]
    } else if picked[redrawn..].has(column) {
      others = letters.filter(letter => letter != word[column])
      others[rng.below(others.size)]
    } else {
      word[column]
    }
  })
}

// For Stet to generate crowded, gappy DNA, a test takes a `List<List<Letter>>`.
pub type Letter = a | c | g | t | n

pub fn texts_of(sequences: [List<Letter>]) -> List<Text> {
  sequences.map(letters => letters.map(letter => letter.name).join(""))
}
