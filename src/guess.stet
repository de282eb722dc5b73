// The alignments that a search starts from.

import random { Rng }
import ./alignment { Alignment }
import ./space { Space, Track }

pub fn at_random(space: Space, edit rng: Rng) -> Alignment {
  claim result.site_count == result.windows.size == space.tracks.size

  var guess = Alignment(space)
  for index, track in space.tracks { guess.set(space, index, rng.below(track.starts.size)) }
  guess
}

// Puts each site in the window whose middle is most like `word`.
pub fn around(space: Space, word: [u8]) -> Alignment {
  require word.size <= space.width
  claim result.site_count == result.windows.size == space.tracks.size

  var guess = Alignment(space)
  for index, track in space.tracks {
    closest = track.starts.find_max_by(start => {
      count_matches(word, middle(space, track, start, word.size))
    })

    guess.set(space, index, closest else panic("a track has at least one window"))
  }

  guess
}

// Puts a site only in the sequences that have a window whose middle is exactly `word`.
pub fn only_at(space: Space, word: [u8]) -> Alignment {
  require word.size <= space.width
  claim result.windows.size == space.tracks.size

  var guess = Alignment(space)
  for index, track in space.tracks {
    window = track.starts.find_where(start => middle(space, track, start, word.size) == word)
    guess.set(space, index, window)
  }

  guess
}

fn middle(space: Space, track: Track, start: Size, size: Size) -> [u8] {
  first = start + (space.width - size) / 2
  track.codes[first..first + size]
}

pub fn count_matches(a: [u8], b: [u8]) -> Int {
  var matches = 0
  for at, symbol in a { matches += Int(symbol == b[at]) }
  matches
}

// Returns up to `count` words that more sequences share than the background expects, most
// surprising first. When sites are a tiny share of the windows, a random guess seldom leads to
// them, but a guess around one of these does.
pub fn enriched_words(space: Space, count: Int) -> List<List<u8>> {
  window_count = space.tracks.sum(track => track.starts.size)

  // Words are just long enough that most don't recur by chance. Each is held as a number.
  base = max(2, space.pseudocounts.size)
  var size = 1
  while size < space.width and base.pow(size) < window_count { size += 1 }

  // A sequence has at most one site, so a repeat such as CAGCAGCAG counts as one copy of each word.
  var holdings = List<Holding>()
  for track in space.tracks {
    var held = track.starts.map(start => to_number(middle(space, track, start, size), base))
    held.sort_by_int(number => number)
    held.dedup()
    for number in held { holdings.push(Holding { number, sequence: track.sequence }) }
  }

  holdings.sort_by_int(holding => holding.number)
  var enriched = List<Candidate>()
  for copies in holdings.chunks_by(holding => holding.number) {
    if copies.size < 2 { continue }
    seen = F64(copies.size)
    word = to_word(copies[0].number, base, size)

    // Like a score, this goes by the backgrounds of the sequences that have the word.
    log_chance = copies.sum(holding => space.model.log_probability(holding.sequence, word)) / seen
    expected = F64(window_count) * log_chance.exp()
    if seen > expected {
      // This is the log likelihood ratio of a Poisson count.
      surprise = seen * (seen / expected).ln() - (seen - expected)
      enriched.push(Candidate { number: copies[0].number, surprise })
    }
  }

  enriched.sort_by(candidate => -candidate.surprise)
  enriched[..min(count, enriched.size)].map(candidate => to_word(candidate.number, base, size))
}

data Holding { number: Int, sequence: Size }
data Candidate { number: Int, surprise: F64 }

fn to_number(word: [u8], base: Int) -> Int {
  var number = 0
  for symbol in word { number = number * base + symbol }
  number
}

fn to_word(number: Int, base: Int, size: Size) -> List<u8> {
  var word = List.filled(size, u8(0)), rest = number
  for at in reverse 0..size {
    word[at] = u8(rest % base)
    rest /= base
  }

  word
}
