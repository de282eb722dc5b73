// Times one motif with the default options, on random DNA in which half of the sequences have an
// imperfect copy of a word. Its arguments are the number of sequences, their length, and the
// strands to search.

import motif
import random
import /support/draw { noise, plant }

const word = "TGACGTCATCGA"

fn main() -> u8 {
  args = Env.args()
  [some(count), some(length)] =
    args.first_items(2).map(arg => Size.of(try arg.to_int())) else return usage()
  strands = motif.Strands.from_name(args.get(2)?.utf8_lossy() else "given") else return usage()
  if length < word.size { return usage() }

  var rng = random.new(1)
  var sequences = noise(edit rng, count, length)
  _ = plant(edit rng, edit sequences[..count / 2], word, redrawn: 1)
  began = Clock.monotonic()
  for found in motif.discover(sequences, motif.Options { width: word.size, strands }) {
    Console.print("{found.consensus()} has {found.sites.size} sites, and is {found.verdict}")
  }

  Console.print("{count} sequences of {length} letters took {Clock.monotonic() - began}")
  0
}

fn usage() -> u8 {
  Log.line("give the number of sequences, a length of at least {word.size}, and maybe `both`")
  2
}
