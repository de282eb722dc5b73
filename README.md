# motif

This Stet package finds a short pattern that many sequences share, even if no two copies of it are quite alike, and says whether to believe it. Such a pattern is called a *motif*, and each place where it lies is a *site*. Use it when you suspect that some DNA, RNA or protein sequences hold the same signal, and you know about how long it is but not what it is.

## Finding a motif

Make a program, and add this package to it.

```sh
stet new finder tool empty
cd finder
stet add PATH/TO/THIS/FOLDER lab/motif
```

Put this in src/main.stet. It gives `discover` seven sequences, and asks for a motif of 12 letters. The upper case is only there to show you the sites.

```stet
import lab/motif

fn main() {
  sequences: List<Text> = [
    "ccgtaTGACGTCATCGAttagcgatacct",
    "atTGACGTCTTCGAggcatcaagtcagta",
    "gcatttacggaccaTGACGACATCGAgct",
    "acgggtatcattgcaccagtaaggctatc",
    "ggctaatcTGTCGTCATCGAcagtttagc",
    "TGACGTCATCCAagtcggatttacaggca",
    "ctaggcaattgTGACGTCATGGAtcctag",
  ]

  for found in motif.discover(sequences, motif.Options { width: 12 }) {
    Console.print("{found.consensus()} is {found.verdict}")
    for site in found.sites { Console.print("sequence {site.sequence} at {site.start}") }
  }
}
```

Then `stet run` prints this.

```text
TGACGTCATCGA is convincing
sequence 0 at 5
sequence 1 at 2
sequence 2 at 14
sequence 4 at 8
sequence 5 at 0
sequence 6 at 11
```

The first line has the motif's commonest letters and its verdict. The others say where it lies, counting both sequences and positions from 0. Sequence 3 doesn't have the motif, so it has no site.

**Always look at the verdict,** since the search finds something even in noise. A motif is convincing only if it scores better than anything that the same search finds in shuffled copies of your sequences.

That's enough to start. For real data, use `stet build`, which optimizes, and read [what can mislead you](#what-can-mislead-you). The last sections say [what's proved](#whats-proved) and [what's only tested](#whats-only-tested).

## Your sequences

Pass bare letters, with no FASTA headers, gaps or line breaks. Any letter outside the alphabet makes `discover` fail with a `BadLetter` that says where it is. The built-in alphabets ignore case, and accept ambiguous letters such as N, which no site covers.

## Reading the answer

`discover` returns a list of motifs.

| A `Motif` has | What it is |
|-|-|
| `sites` | Each is `sequences[site.sequence][site.start..site.end]`, read on `site.strand`, which is `:forward` or `:reverse`. A sequence has one or none |
| `words` | Each site's letters as read on its strand, spelled in the alphabet's symbols, in the sites' order |
| `counts`, `symbols` | `counts[column][i]` is how many words have `symbols[i]` in that column |
| `consensus()` | Each column's commonest symbol |
| `score` | The log odds of these sites against no sites at all, in bits |
| `shuffled_scores`, `p_value()` | Each trial's best score, and the estimated chance that noise scores as well as the motif |
| `verdict` | `:convincing` if it beat every trial, and otherwise `:unconvincing`. Here and in `p_value()`, scores within a millionth of a bit are a tie |

demo/main.stet looks for several motifs and prints their counts. In this folder, build and run it with `stet build demo/main.stet -o tmp/demo && tmp/demo`.

## Options

Only `width` has no default. The *background* is what the sequences are expected to look like with no motif in them, and a motif's *consensus* is the commonest letter of each of its columns.

| Option | Default | What it is |
|-|-|-|
| `width` | | How many symbols a site has |
| `motifs` | 1 | How many to look for. You get fewer only once no two sequences have room for a site |
| `mask_within` | none | A number of mismatches, from 0 up. Each motif's copies that are this close to its consensus are masked along with its sites |
| `alphabet` | `motif.dna` | Or `motif.rna`, `motif.protein`, or your own, as in `motif.Alphabet.new("01", unknown: "?")` |
| `strands` | `:given` | Or `:both`, to let a site lie on either strand |
| `background` | `:letters` for `motif.protein`, and otherwise `:pairs` | `:pairs` expects each letter to depend on the one before, and its shuffles keep adjacent pairs. `:letters` models and keeps only the composition |
| `trials` | 19 | How many shuffles a motif has to beat. Noise beats them all at most once in `trials + 1` times, so use 99 for p = 0.01 |
| `restarts`, `sweeps` | 5, 100 | How many guesses each search runs the sampler from, and how often each site is then redrawn. Raise them for a faint motif |
| `seed` | 0 | The same seed gives the same answer |

A background that you name always wins. If you name none, it follows the alphabet, even when you copy the options with another one. An alphabet of your own gets `:pairs`, even if it has the same letters as `motif.protein`.

## What can mislead you

- **Duplicates.** Remove them first, since all that they share looks like a motif. With `:both`, a sequence and its reverse complement are duplicates too.
- **Several copies in a sequence.** Only one of them is a site. Without `mask_within` the rest aren't masked, so the motif comes back as your next one.
- **Strands.** Unless you ask for `:both`, only the given strand is searched, so a motif that lies on both can come back as two motifs, or as a blend of itself and its reverse complement if those are too alike or too few to be families.
- **Lopsided strands.** With `:both`, the background takes partners as equally common. So sequences with far more A than T, or C than G, can hide a motif that `:given` finds.
- **Runs of one letter.** Under `:letters`, which is the default for proteins, mere runs such as QQQQQQ can convince. Name `:pairs` to allow for them.
- **Short peptides or very short DNA under `:pairs`.** Few other orders keep the pairs of a peptide below about 20 letters, or of DNA that's barely longer than the motif. So the shuffles still hold the motif, and even a clear one can be unconvincing. For example, CACGTG in `CACGTGA TCACGTG CACGTGC ACACGTG CACGTGT GCACGTG` is unconvincing by default, and convinces if you name `:letters`.
- **A short motif in long sequences.** It can be missed however many copies it has, if chance also puts it in a good share of the sequences, as with 6 letters of DNA in 1,000. Trim the sequences.

## Searching both strands

A protein binds DNA whichever way round its site lies. With `strands: :both`, a site may also be on a sequence's reverse complement.

```stet
import lab/motif

fn main() {
  sequences: List<Text> = [
    "AGATAAGCGCTT", "CGCGCTTATCTG", "TCAGATTAGCGC", "GCGCTTATCTAC", "GAGATAAGCGCA",
  ]

  for found in motif.discover(sequences, motif.Options { width: 10, strands: :both }) {
    Console.print("{found.consensus()} is {found.verdict}")
    for index, site in found.sites {
      Console.print("{found.words[index]} at {site.start}..{site.end}, {site.strand}")
    }
  }
}
```

```text
AGATAAGCGC is convincing
AGATAAGCGC at 0..10, forward
AGATAAGCGC at 1..11, reverse
AGATTAGCGC at 2..12, forward
AGATAAGCGC at 0..10, reverse
AGATAAGCGC at 1..11, forward
```

- Positions always count along the sequence as you wrote it. A site that reads the same on both strands is forward.
- A motif is reported the way round whose consensus comes first in the alphabet's order, so you may get the reverse complement of the word that you know.
- It doesn't matter which strand you copied a sequence from.
- DNA and RNA have partners. For your own alphabet, list each symbol's partner, as in `motif.Alphabet.new("ACGTm1", partners: "TGCA1m")`. With protein, or any other alphabet that has none, `discover` fails with `NoPartners`.

## Masking copies

An enhancer often holds several copies of one motif. Set `mask_within` to mask them all before the next motif is looked for.

```stet
import lab/motif

fn main() {
  sequences: List<Text> = [
    "GATTACNGATTAGNCCGTGG", "GATTACNGATTAGNCCGTGA", "GATTACNGATTAG", "GATTAC",
  ]

  options = motif.Options { width: 6, motifs: 2, background: :letters, mask_within: 1 }
  for found in motif.discover(sequences, options) { Console.print(found.consensus()) }
}
```

This prints GATTAC and then CCGTGA. Without `mask_within`, the second motif is GATTAG.

- A copy is any `width` symbols in a row, with no ambiguous letter, that differ from the motif's consensus in at most `mask_within` columns. With `:both`, it's enough that their reverse complement does.
- Copies may overlap each other or any motif's sites, and may lie in a sequence where the motif has no site. They're masked whether or not the motif convinced, and aren't reported.
- A site is always masked, even if it's too far from the consensus to be a copy.
- A later motif's shuffles are kept free of copies, as what's left of your data is. So noise seldom convinces, whatever the value.
- **Keep it small,** such as 1 or 2 for a width of 10. From about a third of the width, much of your DNA is a copy by chance, and a later motif loses the sites that are masked with it. No value is refused, but from `width` up every run is a copy, so there's no second motif.
- **A width that's too large defeats it.** The spare columns count as mismatches, so most copies aren't masked, and the motif comes back, convincing. To tell, look at the first motif's `counts`. In a real column one symbol has nearly all of the sites, but in a spare one, at either end, the commonest has about half or fewer. For AGATAAGC in 40 sequences at width 12, the columns' largest counts were 17, 20, 14 and 22, and then eight 40s. Search again with `width` less the spare columns at the ends. Raising `mask_within` instead would mask more by chance.

## How the search works

The search guesses one site in each sequence. Then it repeatedly sets a sequence aside, and redraws its site, or no site, from the pattern that the others imply. This is called Gibbs sampling. It also tries just the sequences that share an unusually common word, in case few have the motif. The same search is run on shuffled copies of the input, called *trials*, to see what chance alone can score. Then the motif's sites are *masked*, so that no later site can cover them, and the next motif is looked for.

Each sequence is judged against its own composition, as far as the sequences differ by more than chance. So a run of A and T is no surprise in a promoter that's poor in G and C. NOTES.md says how scores are worked out.

## Two families, or one?

If some sequences hold one word and others hold another, a blend of the two can score best. So the search tries to divide its sites into two groups of at least three. **They're separate families if two sites from different groups match in at least a third fewer columns than two from the same group do, and in at least two fewer,** on average. The family that scores better is then the motif, and the other's sites stay unmasked, so ask for more `motifs` to see it. A blend of more families is divided again, and the shuffled trials get the same treatment.

For exact copies, that means words that differ in a third of their columns, and in at least two. Sites of HPQF and WDYM match in 4 columns within a group and in none across, so they're two motifs. Imperfect copies of one word differ here and there, and stay one.

The rule has limits:

- Closer words can still be blended, such as two of 10 letters that differ in 3. They're compared as the sites line up, so that includes words that mostly overlap.
- One or two sites of another word can stay in a motif, so look at its `words`.
- With a dozen sites or fewer, chance can divide a loose motif. It did in up to 1 of 100 drawn sets.

## How long it takes

Time grows with the letters, the width, and each of `motifs`, `trials`, `restarts` and `sweeps`. Both strands take up to about twice as long as one, and `mask_within` adds up to about a tenth to a later motif's time. These times are from bench/main.stet, for a DNA motif of width 12, with the defaults on four cores.

| Sequences of 500 letters | One strand | Both strands |
|-|-|-|
| 100 | 0.5 s | 0.9 s |
| 1,000 | 6 s | 9 s |
| 5,000 | 38 s | 52 s |

## What's proved

These hold for every call of `discover` that ends without a panic.

**Sites and counts**

- Each site has the width that you asked for, and lies wholly inside its sequence. A motif has at least two sites, and at most one in a sequence.
- A motif's words are the letters that your sequences have at its sites, read on the reported strands. Its counts are of those letters, and each column's add up to the number of sites.
- The consensus has each column's commonest symbol, or the alphabet's first in a tie.

**Masking**

- No site overlaps a site of an earlier motif, whichever strands they're on.
- With `mask_within`, no site covers any part of an earlier motif's copy.
- The first motif is exactly the same whatever `mask_within` is, or if you leave it out.
- You get as many motifs as you asked for, unless fewer than two sequences still have room. Room is `width` letters in a row, none of which is ambiguous or masked. Just the motifs' sites are masked, and with `mask_within`, their copies.

**Strands**

- A site is only reverse if you asked for `:both`, and it reads differently on the two strands.
- With `:both`, if you replace any sequence with its reverse complement, every motif keeps its words, counts, scores and verdict. Only the sites in that sequence move, and they cover the same letters, counted from the other end. If the sequence reads the same on both strands, they stay where they were.

**Verdicts**

- A motif has one shuffled score for each trial. It's convincing exactly when its score is above them all by more than a millionth of a bit.
- A motif and its trials come from the same search, with exactly your options. That search is given the background that you named, or else your alphabet's default, and so are the shuffles.
- The motif's search sees all of your letters that aren't ambiguous or masked. A trial sees the same letters, rearranged within each sequence, with the ambiguous and masked positions left in place.

**Failures**

- The call fails with `NoPartners` exactly when you ask for `:both` and the alphabet has no partners.
- Otherwise it fails exactly when a sequence has a letter that the alphabet doesn't allow, and its `BadLetter` points at such a letter.

`Alphabet.new` accepts exactly the alphabets that have a symbol, are ASCII and have no letter twice, and whose partners, if any are listed, are one symbol for each symbol and mutual. It keeps the partners that you list.

**It isn't proved that a verdict can be trusted, or that the best motif is found.** The scores, the background model, the search's choice of sites and the randomness of the shuffles are only tested.

## What's only tested

These hold on the inputs that the tests try.

- Planted motifs are found, even beside long repeats, in two parts with other letters between, when few sequences have them, or when the sequences differ widely in composition. It's a random search, so it can miss a faint motif, and can take a chance resemblance for a site.
- Unrelated words in different sequences are separate motifs, and imperfect copies of one word are one (test/planted.sh). The search tries only a few ways of dividing the sites.
- With `:both`, a motif that's planted on either strand is found once, with its sites on the right strands (test/planted.sh). It's reported the way round whose consensus comes first, and scores the same both ways round. A pairs with T or U, and C with G.
- With `mask_within`, a motif that's planted three times in each sequence is found once, and another planted motif comes second (test/planted.sh).
- Naming no background gives exactly the answer of naming your alphabet's default. With it, a word that short peptides all share convinces.
- A search makes every restart and sweep that you ask for, and keeps its best result, or one family of it.
- Scores agree with one worked out by hand and with a plain model, and `p_value()` agrees with the scores, ties included. The sampler visits each alignment as often as its score says it should.
- Shuffles mix each stretch by itself and all the way along, keep adjacent pairs under `:pairs`, and give each allowed order equally often. With `mask_within` they make no copy of an earlier motif, and may mix a long stretch in parts to avoid one.
- Noise ranks evenly among its shuffles, so it seldom convinces. With the default options it did in 16 of 300 runs, where 15 are expected, and on both strands in 10 of 200 (test/first_in_noise.sh). With `mask_within` 2 and a width of 8, a second motif did in 2 of 100. Nor do later motifs convince more often when much of the data is masked (test/later_in_noise.sh, test/masked_noise.sh, slow/large_noise.sh).
- A seed repeats its answer, on one core or on four (test/cores.sh).
- The search ends, and doesn't panic, with alphabets of 1 to 128 symbols. Indexes and sums that aren't proved safe are checked at run time.

## Changing the package

A change has to pass `stet prove --thorough` and `stet test --thorough --scripts`. NOTES.md has the rules that must always hold.

| Where | What's there |
|-|-|
| motif.stet | All that a caller can use, and the claims about it |
| claims/, proofs/ | The definitions that those claims are written in, and their lemmas |
| src/ | The private modules, each beside its tests |
| tests/ | Tests of what a caller sees |
| support/ | What the tests share: drawing sequences, reading sites and a plain model of copies |
| checks/ | Checks that need many searches, and so an optimized build. checks/main.stet says how to add one |
| test/, slow/ | The scripts that run those checks. Run the one in slow/ by hand |
| bench/, demo/ | A timing program and an example |
