# Notes

## Rules that must always hold
1. A motif has at least two sites, and at most one in each sequence, on the two strands together. Each lies wholly inside its sequence.
2. A motif's words are the letters that my sequences have at its sites, read on the reported strands. Its counts are of those letters, so each column's add up to the number of sites.
3. No site overlaps an earlier motif's site, whichever strands they're on. With `mask_within`, no site covers any part of an earlier motif's copy either.
4. I get fewer motifs than I asked for only when fewer than two sequences have room for another site. What's masked isn't room.
5. A motif that scores no better than one of its shuffled trials is labeled unconvincing. A lead that only rounding made is no better.
6. The comparison is fair, so noise seldom convinces. Shuffled data has my data's composition and gaps, and gets the very search that mine does, with the same background, strands and effort. That goes for the first motif and each later one, with any options.
7. The same sequences, options and seed give the same answer.
8. Leaving the background out gives exactly the answer that naming my alphabet's default gives.
9. With both strands, turning any of my sequences round changes nothing but where their sites are said to lie, and on which strand. A sequence that reads the same on both strands, taking all ambiguous letters as alike, may keep its sites where they were.
10. The first motif is exactly the same with `mask_within` as without it.

## Other rules

**Answers**

- Motifs are returned in the order that they were found, and their sites in the order of the sequences.
- An unconvincing motif is returned and masked like any other, and the search goes on.
- A sequence that's empty or too short gets no site and keeps its number. Its letters still count in the background.
- If a motif has the same consensus both ways round, it's reported the way that the search found it.
- In README.md's rule for families, the matches within a group are the mean of the two groups' own averages, whatever their sizes. The family that's kept may then slide and gain sites. It gives up any that overlap the other family's, as long as it keeps two.
- A caller's own alphabet tells upper case from lower, and a symbol may be its own partner. An empty list of partners makes a bad alphabet.

**Scores**

- A score is log2 of the chance that one pattern spells the words, over the number of ways to choose that many of the sequences with room, and for each site, over its sequence's number of windows and its word's chance in that sequence's background. With k symbols, a symbol's frequency f is (its count + 1) / (all letters + k), and a pattern's column has a Dirichlet prior of f √k.
- For each motif, the background is fitted to what's still unmasked. In each sequence's own background, a symbol's share is (f + u × its count there) / (1 + u × the letters there). The unevenness u is the chi-squared of the sequences' counts against f, less k − 1 for each sequence that has an unmasked symbol, over (k − 1) × all letters. If that isn't positive, u is 0, and the sequences share one background.
- Under `:pairs`, the next symbol's chance is in proportion to its share times the pair's lift. That's how often the pair occurs in all the data, over how often each sequence's shares predict it after the first symbol, with 50 k times the second symbol's f added to both.
- With `:both`, the background is fitted to each sequence and its reverse complement together, as one sequence. A site is picked from twice as many places, even if it reads the same on both strands. Under `:pairs`, a word's chance still depends a little on the end that it's read from, so it gets the mean of its own chance and its reverse complement's. These means add up to 1 over all words.

**Shuffles**

- Each stretch between ambiguous or masked positions is shuffled by itself. With `mask_within`, a stretch is shuffled again if it makes a copy of an earlier motif, even one that lies partly under a mask. After ten tries it's left as it was, and its halves are shuffled in the same way.
