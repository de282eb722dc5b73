// Tells a blend of two families of sites from imperfect copies of one word. The score can't, since
// it takes each column by itself, and a blend has more sites than either family.

import ./alignment { Alignment, is_shared, min_sites }
import ./climb { climb_to_peak }
import ./guess { count_matches }
import ./space { Space }

// Two odd sites can agree by chance.
const min_family = 3

// Any sites can be divided by their symbols in one column, so families differ in more than that.
const min_difference = 2.0

// How many ways of dividing the sites are tried, and how often each site may then change sides.
const max_divisions = 8
const passes_per_division = 10

// Returns the alignment itself unless it's a blend, and otherwise one of its families.
pub fn unblended(space: Space, alignment: Alignment) -> Alignment {
  claim if is_shared(space, alignment) { is_shared(space, result) }

  family = one_family(space, alignment)
  if family.site_count == alignment.site_count { return family }

  // The blend may have had this family's sites a little to one side, or lacked some of them. A
  // climb mends that, but mustn't keep what it takes back from the other families.
  var climbed = climb_to_peak(space, family)
  for track in 0..space.tracks.size {
    is_taken_back = family.windows[track] is none and overlap(space, track, climbed, alignment)
    if is_taken_back and climbed.site_count > min_sites { climbed.set(space, track, none) }
  }

  one_family(space, climbed)
}

// Whether both alignments have a site in this track, and those share a position.
fn overlap(space: Space, track: Size, one: Alignment, other: Alignment) -> Bool {
  starts = space.tracks[track].starts
  one.windows[track] is some(ours)
    and other.windows[track] is some(theirs)
    and (starts[ours] - starts[theirs]).abs() < space.width
}

// Keeps the better of two families, which may itself be a blend of others.
fn one_family(space: Space, take start: Alignment) -> Alignment {
  claim if is_shared(space, start) { is_shared(space, result) }

  var alignment = start
  while find_families(space, alignment) is some(Division { one, other }) {
    alignment = if one.score(space) > other.score(space) { one } else { other }
  }

  alignment
}

// An alignment's sites, in two groups.
data Division { one: Alignment, other: Alignment }

fn find_families(space: Space, whole: Alignment) -> Division? {
  claim if result is some(families) {
    is_shared(space, families.one) and is_shared(space, families.other)
  }

  for founder in founders(space, whole) {
    division = divide(space, whole, founder)
    if are_families(division.one, division.other) { return division }
  }

  none
}

// This is the rule that README.md gives.
fn are_families(one: Alignment, other: Alignment) -> Bool {
  if min(one.site_count, other.site_count) < min_family { return false }
  within = (one.matches_within() + other.matches_within()) / 2.0
  within - one.matches_with(other) >= max(min_difference, within / 3.0)
}

// Picks sites' words at even steps, from the one that fits the pattern worst.
fn founders(space: Space, whole: Alignment) -> List<List<u8>> {
  var words = List<List<u8>>()
  for track, choice in whole.windows {
    if choice is some(window) { words.push(space.word(track, window)) }
  }

  words.sort_by(word => whole.pull(space, word))
  count = min(max_divisions, words.size)
  List.filled_by(count, step => words[step * words.size / count])
}

// Starts a group with the sites that are more like `founder` than like the consensus, and then
// moves each site to the group that pulls it harder.
fn divide(space: Space, whole: Alignment, founder: [u8]) -> Division {
  claim result.one.windows.size == result.other.windows.size == space.tracks.size

  consensus = whole.consensus(space)
  var one = Alignment(space), other = Alignment(space)
  for track, choice in whole.windows {
    word = space.word(track, choice else continue)
    is_like_founder = count_matches(word, founder) > count_matches(word, consensus)
    edit group = if is_like_founder { one } else { other }
    group.set(space, track, choice)
  }

  for _ in 0..passes_per_division {
    before = copy one.windows
    for track, choice in whole.windows {
      word = space.word(track, choice else continue)
      one.set(space, track, none)
      other.set(space, track, none)
      edit group = if one.pull(space, word) > other.pull(space, word) { one } else { other }
      group.set(space, track, choice)
    }

    if one.windows == before { break }
  }

  Division { one, other }
}
