// Finds the short words that are unusually common. When sites are a tiny share of the windows, a
// random guess seldom leads to them, but a guess around one of these does.

import ./space { Space }

// Returns up to `count` words that more sequences hold than the background expects, most surprising
// first.
pub fn enriched_words(space: Space, count: Int) -> List<List<u8>> {
  window_count = space.tracks.sum(track => track.starts.size)
  numbering = numbering_for(space, window_count)
  var candidates = List<Candidate>()
  for holders in list_holdings(space, numbering).chunks_by(holding => holding.number) {
    if holders.size < 2 { continue }
    number = holders[0].number
    surprise = surprise_of(space, numbering.to_word(number), holders, window_count) else continue
    candidates.push(Candidate { number, surprise })
  }

  candidates.sort_by(candidate => -candidate.surprise)
  candidates.first_items(count).map(candidate => numbering.to_word(candidate.number))
}

// A word of `size` symbols is kept as a number, with a digit in this base for each.
data Numbering { base: Int, size: Size }

// Says that a sequence holds the word with this number.
data Holding { number: Int, sequence: Size }

data Candidate { number: Int, surprise: F64 }

// Words are just long enough that most don't recur by chance, and no longer than a site.
fn numbering_for(space: Space, window_count: Int) -> Numbering {
  base = max(2, space.symbol_count)
  var size = 1
  while size < space.width and base.pow(size) < window_count { size += 1 }
  Numbering { base, size }
}

// Lists the words in the middles of each sequence's windows, sorted by number. A sequence has at
// most one site, so it holds a word only once, even in a repeat such as CAGCAGCAG.
fn list_holdings(space: Space, numbering: Numbering) -> List<Holding> {
  var holdings = List<Holding>()
  for track in space.tracks {
    var held =
      track.starts.map(start => numbering.to_number(space.middle(track, start, numbering.size)))
    held.sort_by_int(number => number)
    held.dedup()
    for number in held { holdings.push(Holding { number, sequence: track.sequence }) }
  }

  holdings.sort_by_int(holding => holding.number)
  holdings
}

// The log likelihood ratio of the number of holders, as a Poisson count. It's none unless there are
// more than expected. Like a score, it goes by the backgrounds of the sequences that have the word.
fn surprise_of(space: Space, word: [u8], holders: [Holding], window_count: Int) -> F64? {
  seen = F64(holders.size)
  log_chance = holders.sum(holder => space.model.log_probability(holder.sequence, word)) / seen
  expected = F64(window_count) * log_chance.exp()
  if seen > expected { seen * (seen / expected).ln() - (seen - expected) } else { none }
}

fn Numbering.to_number(self, word: [u8]) -> Int {
  var number = 0
  for symbol in word { number = number * @base + symbol }
  number
}

fn Numbering.to_word(self, number: Int) -> List<u8> {
  var word = List.filled(@size, u8(0)), rest = number
  for at in reverse 0..@size {
    word[at] = u8(rest % @base)
    rest /= @base
  }

  word
}
