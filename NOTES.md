# Notes

## Open questions
- **Should DNA be searched on both strands?** The spec speaks only of sequences and symbols, so each sequence is read as it's written. A motif that lies on both strands can then come out as a convincing blend of the two.

## Rules that must always hold
1. Each column's counts add up to the number of reported sites.
2. The counts are of the symbols that I find when I look up the reported sites in my sequences.
3. Every site lies wholly inside its sequence, and a motif has at most one site in each sequence.
4. A site never overlaps a site of an earlier motif.
5. A motif that scores no better than one of its shuffled trials is labeled unconvincing. A lead that only rounding made is no better.
6. The comparison is fair: shuffled data has my data's composition and gaps, and is searched with the same background as mine and just as hard, so noise seldom convinces.
7. The same sequences, options and seed give the same answer.
8. A motif has at least two sites, since one isn't a shared pattern.
9. I get fewer motifs than I asked for only when fewer than two sequences have room for another site.
10. Leaving the background out gives exactly the answer that naming my alphabet's default gives.

## Other rules
- Duplicate sequences each count.
- If only two sequences have room for a site, both get one.
- Motifs are returned in the order that they were found, and their sites in the order of the sequences. Positions count from 0.
- An unconvincing motif is returned and masked like any other, and the search goes on.
- A sequence that's empty or too short gets no site, and keeps its number.
- For each motif, the background is fitted to what's still unmasked, and that's what is shuffled. Masked and unknown positions stay in place, and each stretch between them is shuffled by itself.
- A tie in the consensus goes to the symbol that's first in the alphabet.
- A caller's own alphabet is ASCII, has no letter twice, and tells upper case from lower.
