import ./alphabet { Alphabet, Partners, dna, partners_of, protein }
import ./background { Background }
import ./copies { Mismatches }
import ./sites { Width }

pub type Positive = Int where it >= 1

pub type Strands = given | both

pub data Options {
  // How many symbols a site has.
  width: Width,
  // How many motifs to look for.
  motifs: Positive = 1,
  alphabet: Alphabet = dna,
  // What counts as no surprise, and so what a shuffle keeps. If you name none, it's `:letters` for
  // the built-in protein alphabet, and `:pairs` for any other.
  background: Background? = none,
  // How many shuffles a motif has to beat. Noise beats them all at most once in `trials + 1` times.
  trials: Positive = 19,
  // How many guesses each search runs the sampler from. Up to half, rounded up, are built around an
  // unusually common word, and the rest are random. The search also climbs, without sampling, from
  // just the sequences that hold each of those words, and once from no sites at all.
  restarts: Positive = 5,
  // How many times each sequence's site is redrawn after each guess.
  sweeps: Positive = 100,
  // The same seed gives the same answer.
  seed: Int = 0,
  // With `:both`, a site may also lie on a sequence's reverse complement.
  strands: Strands = :given,
  // If this is set, a motif's copies are masked along with its sites. A copy is any `width` symbols
  // in a row that differ from the consensus in at most this many columns, on a strand that's
  // searched.
  mask_within: Mismatches? = none,
}

// Few other orders keep a short peptide's pairs, so under `:pairs` its shuffles would still hold
// the motif.
pub fn background_for(options: Options) -> Background {
  claim if options.background is some(named) { result == named }
  claim if options.background is none { (result is :letters) == (options.alphabet == protein) }

  options.background else if options.alphabet == protein { :letters } else { :pairs }
}

// Both strands were asked for, and the alphabet doesn't say how to read the reverse one.
pub data NoPartners {}

NoPartners is Shown {
  fn text(self) -> Text {
    "both strands can only be searched in an alphabet that has partners"
  }
}

// Returns none if only the given strand is to be searched.
pub fn partners_for(options: Options) -> Partners? fails NoPartners {
  match options.strands {
    :given => none
    :both => some(partners_of(options.alphabet) else fail NoPartners {})
  }
}
