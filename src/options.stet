import ./alphabet { Alphabet, dna }
import ./background { Background }
import ./sites { Width }

pub type Positive = Int where it >= 1

pub data Options {
  // How many symbols a site has.
  width: Width,
  // How many motifs to look for.
  motifs: Positive = 1,
  alphabet: Alphabet = dna,
  // What counts as no surprise, and so what a shuffle keeps.
  background: Background = :pairs,
  // How many shuffles a motif has to beat. Noise beats them all at most once in `trials + 1` times.
  trials: Positive = 19,
  // How many fresh guesses each search starts from.
  restarts: Positive = 5,
  // How many times each sequence's site is redrawn after each guess.
  sweeps: Positive = 100,
  // The same seed gives the same answer.
  seed: Int = 0,
}
