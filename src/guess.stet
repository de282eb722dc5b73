// The alignments that a search starts from.

import random { Rng }
import ./alignment { Alignment }
import ./space { Space }

pub fn at_random(space: Space, edit rng: Rng) -> Alignment {
  claim result.site_count == result.windows.size == space.tracks.size

  var guess = Alignment(space)
  for index, track in space.tracks { guess.set(space, index, rng.below(track.starts.size)) }
  guess
}

// Puts each site in the window whose middle is most like `word`.
pub fn around(space: Space, word: [u8]) -> Alignment {
  require word.size <= space.width
  claim result.site_count == result.windows.size == space.tracks.size

  var guess = Alignment(space)
  for index, track in space.tracks {
    closest = track.starts.find_max_by(start => {
      count_matches(word, space.middle(track, start, word.size))
    })

    guess.set(space, index, closest else panic("a track has at least one window"))
  }

  guess
}

// Puts a site only in the sequences that have a window whose middle is exactly `word`.
pub fn only_at(space: Space, word: [u8]) -> Alignment {
  require word.size <= space.width
  claim result.windows.size == space.tracks.size

  var guess = Alignment(space)
  for index, track in space.tracks {
    window = track.starts.find_where(start => space.middle(track, start, word.size) == word)
    guess.set(space, index, window)
  }

  guess
}

pub fn count_matches(a: [u8], b: [u8]) -> Int {
  var matches = 0
  for at, symbol in a { matches += Int(symbol == b[at]) }
  matches
}
