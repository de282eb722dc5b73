# Notes

## Open questions
- With `:both`, should a sequence's background allow for one strand being richer in a letter than the other? Today it doesn't, since an earlier ticket has it fitted to both strands together. Uneven GC is allowed for, but sequences that have far more A than T, or C than G, can still hide a motif there. Mending that would change more scores on both strands.

## Rules that must always hold
1. Each column's counts add up to the number of reported sites.
2. The counts are of the letters that I find at the reported sites in my sequences, read on the reported strands. Those letters are the motif's words.
3. Every site lies wholly inside its sequence, and a motif has at most one site in each sequence, on the two strands together.
4. A site never overlaps a site of an earlier motif, whichever strands they're on.
5. A motif that scores no better than one of its shuffled trials is labeled unconvincing. A lead that only rounding made is no better.
6. The comparison is fair: shuffled data has my data's composition and gaps, and is searched with the same background and strands as mine and just as hard, so noise seldom convinces. That goes for the first motif and each later one, with any options. The trials get every improvement that the search of my data gets.
7. The same sequences, options and seed give the same answer.
8. A motif has at least two sites, since one isn't a shared pattern.
9. I get fewer motifs than I asked for only when fewer than two sequences have room for another site. What's masked isn't room.
10. Leaving the background out gives exactly the answer that naming my alphabet's default gives.
11. With both strands, turning any of my sequences round changes nothing but where their sites are said to lie, and on which strand. A sequence that reads the same on both strands, taking all ambiguous letters as alike, may keep its sites where they were.
12. With `mask_within`, no site of a later motif covers any part of an earlier motif's copy.
13. The first motif is exactly the same with `mask_within` as without it.

## Other rules
- Duplicate sequences each count.
- If only two sequences have room for a site, both get one.
- Motifs are returned in the order that they were found, and their sites in the order of the sequences. Positions count from 0.
- An unconvincing motif is returned and masked like any other, and the search goes on.
- A sequence that's empty or too short gets no site, and keeps its number.
- For each motif, the background is fitted to what's still unmasked, and that's what is shuffled. Masked and unknown positions stay in place, and each stretch between them is shuffled by itself.
- A score is log2 of the chance that one pattern spells the words, over the number of ways to choose that many of the sequences with room, and for each site, over its sequence's number of windows and its word's chance in that sequence's background. With k symbols, a symbol's frequency f is (its count + 1) / (all letters + k), and a pattern's column has a Dirichlet prior of f √k.
- Each sequence has its own background, in which a symbol's share is (f + u × its count there) / (1 + u × the letters there). The unevenness u is the chi-squared of the sequences' counts against f, less k − 1 for each sequence that has an unmasked symbol, over (k − 1) × all letters. If that isn't positive, u is 0, and the sequences share one background.
- Under `:pairs`, the next symbol's chance is in proportion to its share times the pair's lift. That's how often the pair occurs in all the data, over how often each sequence's shares predict it after the first symbol, with 50 k times the second symbol's f added to both.
- In README.md's rule for families, the matches within a group are the mean of the two groups' own averages, whatever their sizes. The family that's kept may then slide and gain sites. It gives up any that overlap the other family's, as long as it keeps two.
- A tie in the consensus goes to the symbol that's first in the alphabet.
- A caller's own alphabet is ASCII, has no letter twice, and tells upper case from lower.
- An alphabet's partners are one for each symbol, in the symbols' order, and are mutual. A symbol may be its own. Any other list, even an empty one, makes a bad alphabet.
- Asking for `:both` with an alphabet that has no partners fails before any sequence is read.
- A site's start and end count along the sequence as it was written, on either strand. A site whose letters read the same on both strands is forward.
- An ambiguous letter, or an earlier motif's site or masked copy, blocks its positions on both strands.
- Of the two ways round that a motif can be written, the one reported has the consensus that's first in the alphabet's order. If the two are the same, it's the way that the search found.
- With `:both`, the background is fitted to the unmasked sequences and their reverse complements together, with each such pair as one sequence, and each site is picked from twice as many places, even if it reads the same on both strands.
- With `:both`, a motif scores the same both ways round. Under `:pairs`, a word's chance depends a little on the end that it's read from, even after that fit. So the background gives a word the mean of its own chance and its reverse complement's. These means still add up to 1 over all words.
- A copy is `width` symbols in a row, with no ambiguous letter, that differ from the reported consensus in at most `mask_within` columns. With `:both`, it's enough that their reverse complement does.
- Copies are judged on the sequences as they were written, and not on what earlier motifs left. So they may overlap each other or any motif's sites, and may lie in a sequence where the motif has no site.
- With `mask_within`, every position of every copy is masked just as a site is. A site is masked even if it isn't a copy. Copies add nothing to a motif's sites, words or counts.
- With `mask_within`, a later motif's shuffles hold no copy of an earlier motif, even one that lies partly under a mask. A stretch that makes one is shuffled again. After ten tries it's left as it was, and its halves are shuffled in the same way.
- `mask_within` has no upper limit, and no value is refused. From `width` up, every run of `width` symbols is a copy, so there's no second motif.
