// A choice of at most one site in each sequence, the pattern that it implies, and its score.
//
// The model is that some share of the sequences have a site, with every share equally likely. A
// site is equally likely to be in any window, each of its columns has its own symbol frequencies,
// and the background spells everything else. The share and the frequencies are integrated out.

import ./scan { add_window_scores, stride_for }
import ./sites { commonest }
import ./space { Space, base_odds }

// One site isn't a shared pattern.
pub const min_sites = 2

pub type Alignment {
  // The window that holds each track's site, if it has one.
  pub readonly windows: List<Size?>,
  pub readonly site_count: Size,
  stride: Size,
  // These two have `stride` items for each column. The logs include the pseudocounts.
  counts: List<Int>,
  count_logs: List<F32>,
}
  claim @site_count == @windows.count(window => window is not none)

// Returns an alignment with no sites.
pub fn Alignment.new(space: Space) -> Alignment {
  claim result.windows.size == space.tracks.size
  claim every window in result.windows { window is none }

  stride = stride_for(space.symbol_count)
  var count_logs = List.filled(space.width * stride, F32(0))
  for column in 0..space.width {
    for symbol, logs in space.count_logs { count_logs[column * stride + symbol] = logs[0] }
  }

  Alignment {
    windows: List.filled(space.tracks.size, none),
    site_count: 0,
    stride,
    counts: List.filled(count_logs.size, 0),
    count_logs,
  }
}

// Moves a track's site to a window, or takes it away.
pub fn Alignment.set(edit self, space: Space, track: Size, window: Size?) {
  claim track < @windows.size and @windows == (old @windows).with_item_at(track, window)

  if @windows[track] is some(previous) { @tally(space, space.word(track, previous), -1) }
  if window is some(next) { @tally(space, space.word(track, next), 1) }
  @site_count += Int(window is not none) - Int(@windows[track] is not none)
  @windows[track] = window
}

fn Alignment.tally(edit self, space: Space, word: [u8], change: Int) {
  for column, symbol in word {
    cell = column * @stride + symbol
    @counts[cell] += change
    @count_logs[cell] = space.count_logs[symbol][@counts[cell]]
  }
}

// The natural log of how much likelier these sites are than no sites at all.
pub fn Alignment.score(self, space: Space) -> F64 {
  prior_weight = space.pseudocounts.sum()
  var total = -log_choose(space.tracks.size, @site_count)
  total -= F64(space.width) * log_rising(prior_weight, @site_count)
  for column in 0..space.width {
    for symbol, pseudocount in space.pseudocounts {
      total += log_rising(pseudocount, @counts[column * @stride + symbol])
    }
  }

  for index, track in space.tracks {
    if @windows[index] is some(window) {
      total += base_odds(space.model, track.sequence, space.word(index, window), track.starts.size)
    }
  }

  total
}

// For a track that has no site, sets `gains` to what a site in each window would add to the score.
pub fn Alignment.score_windows(self, space: Space, track: Size, edit gains: List<F32>) {
  require @windows[track] is none

  odds_of_a_site = F64(@site_count + 1) / F64(space.tracks.size - @site_count)
  common = F32(odds_of_a_site.ln() - @log_column_totals(space))

  gains.clear()
  gains.extend(space.tracks[track].base_odds)
  for edit gain in gains { gain += common }

  var first = 0
  for stretch in space.tracks[track].stretches {
    codes = space.tracks[track].codes[stretch.start..stretch.end]
    next = first + codes.size - space.width + 1
    add_window_scores(codes, @count_logs, @stride, edit gains[first..next])
    first = next
  }
}

// Sets a track aside, and has `pick` choose among its windows by their gains. Having no site is one
// more choice, unless that would leave too few. `gains` is scratch space.
pub fn Alignment.choose_site(
  edit self,
  space: Space,
  track: Size,
  edit gains: List<F32>,
  pick: fn(edit [F32]) -> Size,
) {
  @set(space, track, none)
  @score_windows(space, track, edit gains)
  window_count = gains.size
  if @site_count >= min_sites { gains.push(0.0) }
  choice = pick(edit gains)
  if choice < window_count { @set(space, track, choice) }
}

// How strongly these sites draw one more, which has this word. The difference between two
// alignments' pulls is the log odds that it belongs with the first.
pub fn Alignment.pull(self, space: Space, word: [u8]) -> F64 {
  var total = F64(@site_count + 1).ln() - @log_column_totals(space)
  for column, symbol in word { total += @count_logs[column * @stride + symbol] }
  total
}

// A symbol's chance in a column is its count over the column's total, both with the pseudocounts.
// Every column has the same total, and this is the log of their product.
fn Alignment.log_column_totals(self, space: Space) -> F64 {
  F64(space.width) * (F64(@site_count) + space.pseudocounts.sum()).ln()
}

pub fn Alignment.consensus(self, space: Space) -> List<u8> {
  List.filled_by(space.width, column => u8(commonest(@counts[column * @stride..][..@stride])))
}

// In how many columns two of these sites match, on average.
pub fn Alignment.matches_within(self) -> F64 {
  require @site_count >= 2

  F64(@counts.sum(count => count * (count - 1))) / F64(@site_count * (@site_count - 1))
}

// In how many columns one of these sites matches one of the other's, on average.
pub fn Alignment.matches_with(self, other: Alignment) -> F64 {
  require @site_count >= 1, other.site_count >= 1

  var matches = 0
  for cell, count in @counts { matches += count * other.counts[cell] }
  F64(matches) / F64(@site_count * other.site_count)
}

// ln(x (x + 1) … (x + count - 1))
fn log_rising(x: F64, count: Int) -> F64 { (x + F64(count)).ln_gamma() - x.ln_gamma() }

fn log_choose(n: Int, k: Int) -> F64 { log_rising(F64(n - k + 1), k) - log_rising(1.0, k) }

// Whether an alignment is of this space's tracks, and has enough sites. Every move keeps this true.
pub spec fn is_shared(space: Space, alignment: Alignment) -> Bool {
  alignment.windows.size == space.tracks.size and alignment.site_count >= min_sites
}

// Whether an alignment is of this space's tracks, and there are enough of them to share a motif.
pub spec fn can_be_shared(space: Space, alignment: Alignment) -> Bool {
  alignment.windows.size == space.tracks.size and space.tracks.size >= min_sites
}
