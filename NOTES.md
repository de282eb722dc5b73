# Notes

## Open questions
- **Should DNA be searched on both strands?** The spec speaks only of sequences and symbols, so each sequence is read as it's written.
- **Should the package choose a motif's width?** The spec doesn't say. The caller gives it.
- **How many of the shuffled trials does a motif have to beat?** "No better than the shuffled trials" is read strictly: it has to beat all of them, and a tie isn't a win.

## Rules that must always hold
1. Each column's counts add up to the number of reported sites.
2. The counts are of the symbols that I find when I look up the reported sites in my sequences.
3. Every site lies wholly inside its sequence, and a motif has at most one site in each sequence.
4. A site never overlaps a site of an earlier motif.
5. A motif that scores no better than one of its shuffled trials is labeled unconvincing.
6. The comparison is fair: shuffled data has my data's composition and gaps, and is searched just as hard, so noise seldom convinces.
7. The same sequences, options and seed give the same answer.
