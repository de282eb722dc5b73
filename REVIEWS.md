# Reviews

These describe the commits that they name. Bugs 1 to 4 have since been mended.

## 2027-01-08, of commit 630fefc

I called an optimized build from a program that isn't committed, and found two bugs.

**What held.** On 48,000 small, odd inputs, a separate model agreed with every word, score, p-value, way round and early stop, and no site covered anything masked. They had empty, duplicate and one-letter sequences, Ns, both strands, both backgrounds, and the extremes of `seed`, `motifs` and `mask_within`. Nothing panicked or was slow, up to 20,000 sequences, 250,000 letters in one, or a width of 400. Clear motifs in one piece, of up to 150 letters, were found in DNA and proteins, also beside repeats and in uneven GC. A first motif in noise seldom convinced.

The inputs below are made by this Python. Options that aren't given are left at their defaults.

```python
import random

def dna(r, n): return "".join(r.choices("ACGT", k=n))

def noise(s):
    r = random.Random(s)
    return [dna(r, 200) for _ in range(100)]

def planted(s, gap):
    r = random.Random(s)
    seqs = [dna(r, 500) for _ in range(500)]
    for i in range(50):
        word = "CACAGTG" + dna(r, gap) + "ACAAAAACC"
        at = r.randint(0, 500 - len(word))
        seqs[i] = seqs[i][:at] + word + seqs[i][at + len(word):]
    return seqs
```

### Bug 1: with `mask_within` 1, short later motifs in pure noise often convince

- **Input.** `noise(s)` for s from 0 to 39, with `width: 4, motifs: 5, strands: :both, mask_within: 1`.
- **Right answer.** Each motif convinces in about 2 of the 40 sets at most. Rule 6 in NOTES.md says that noise seldom convinces, and README.md says once in `trials + 1` times.
- **What it did.** The five motifs convinced in 0, 1, 8, 15 and 9 sets, and 27 sets had at least one. Without `mask_within`, one set did. In `noise(0)`, the fourth motif is CAGC, with 38 sites. It's convincing, and 12 bits above its best trial.
- **How far it goes.** With `seed: s`, the fourth convinced in 17 of 40 on the given strand. On both strands under `:letters`, the fourth did in 22 and the fifth in 25. On 500 sequences, the third did in 9 of 20 and the fourth in 11. I saw no clear rise with `mask_within` 0, with 1 at widths 5 and 6, or with 2 at widths 8 and 10.
- **Why the warning doesn't cover it.** README.md and the open question in NOTES.md warn of a large `mask_within`, from about a third of the width, and of noise that convinces two or three times too often at half of it. This is one mismatch, a quarter of the width, and 7 to 12 times too often.

### Bug 2: a strong motif in two parts is missed, or half of it is reported as convincing

- **Input.** `planted(s, 23)` for s from 0 to 9, with `width: 39`. A tenth of the sequences hold the V(D)J recombination signal: 16 exact letters, with 23 random ones between its two parts.
- **Right answer.** CACAGTG…ACAAAAACC, convincing, with about 50 sites. The planted sites score 629 to 658 bits, and the trials less than 0. README.md says that planted motifs are found even when few sequences have them, and excuses only a faint one.
- **What it did.** It missed the motif in 7 of the 10 sets. For s = 0, 2, 3, 6, 7 and 9 it returned an unconvincing motif of 2 to 6 sites, as it would in noise. For s = 4 it returned CACTCGTATACACTTCTTAACAAAAACCTTCATCTCGCA, at 6.3 bits, which lacks the first part and is convincing.
- **How far it goes.** All ten are found with `restarts: 20`, and so are the same letters with no gap (`planted(s, 0)`, width 16). On like sets where all 500 sequences had the signal, 3 of 20 gave a convincing motif far below the planted score, as with just ACAAAAACC at 3,666 bits against 10,678. TGTGA, 6 random letters and TCACA, in 100 of 500 sequences on both strands, was missed in 3 of 20.

### Gaps for the owner to decide

These follow the rules as they're written, but could hurt a user. README.md doesn't warn of the first two.

- **Should `mask_within` allow for a width that's larger than the motif?** The spare columns count as mismatches, so the copies aren't masked. With AGATAAGC three times in each of 40 sequences and `mask_within` 1, it came back as a convincing second motif in 0 of 10 sets at width 8, 5 at width 10, and all 10 at width 12. A user seldom knows the true width.
- **Should very short DNA get the warning that short peptides do?** Under the default `:pairs`, `CACGTGA TCACGTG CACGTGC ACACGTG CACGTGT GCACGTG` at width 6 gives CACGTG, unconvincing. With `:letters` it convinces.
- **Should a large `mask_within` be refused?** This is the open question in NOTES.md. At half the width, a second motif in noise convinced in 5 of 30 sets (width 8), and 9 of 40 (width 6, `:letters`). A real second motif of width 10, in 8 of 100 sequences, convinced in all 10 sets with `mask_within` 1 or 3, and in 5 with 4.

The other gaps that README.md names are as it says, and the owner has already ruled on them. One duplicate among 20 random sequences convinced in 14 of 20 sets. A run of QQQQQQ in each protein convinced in all 20. Under `:pairs`, HPQF in every 9-letter peptide convinced in only 3 of 20. A 6-letter word in 100 of 300 sequences of 1,000 was missed in all 5.

## 2027-01-08, a second review, of commit bd426b3

I looked where the first review didn't, and found two more bugs, numbered on from its two. The code hasn't changed since then. I called an optimized build from a project that isn't committed, which got the package by `stet add`.

**What held.**

- README.md's three examples print what it says. A seed gave the same answer in a development build and an optimized one, and on one core.
- On 300 tiny inputs, the score was the best that trying every set of sites could get.
- A single clear motif was found at either end of its sequences, in sequences barely longer than it, with a width up to 12 letters too large, and when it was a repeat or a palindrome. So was one that lay between two masked copies of another. At the edge, 30 exact letters in just 3 of 100 sequences of 500 were found in 7 of 10 sets. With a fourth copy, they were found in all 10.
- Without `mask_within`, noise seldom convinced for any of five motifs, at widths 2 to 4 in short sequences. Nor did it with uneven GC and lengths, with many Ns and `mask_within` 0, or in proteins at width 4 with `mask_within` 1.
- Nothing panicked or was slow with 999 trials, 200 restarts, 30 motifs, tandem repeats, near duplicates, or one sequence of 300,000 letters among short ones.

The larger inputs below are made by this Python. Options that aren't given are left at their defaults.

```python
import random

def plant(r, seq, word):
    at = r.randint(0, len(seq) - len(word))
    return seq[:at] + word + seq[at + len(word):]

def halves(s, a, b):
    r = random.Random(s)
    seqs = ["".join(r.choices("ACGT", k=200)) for _ in range(100)]
    return [plant(r, seq, a if i < 50 else b) for i, seq in enumerate(seqs)]

def uneven(s, low, high, word, copies):
    r = random.Random(s)
    shares = [r.uniform(low, high) for _ in range(2000)]
    seqs = ["".join(r.choices("ACGT", [1 - g, g, g, 1 - g], k=200)) for g in shares]
    return [plant(r, seq, word) if i < copies else seq for i, seq in enumerate(seqs)]
```

### Bug 3: two unrelated motifs in different sequences are merged into one, which convinces

- **Input.** `HPQFAKL SHPQFTG MDHPQFR WEVHPQF WDYMNYS GWDYMIC TLWDYME KASWDYM`, as protein, with `width: 4, motifs: 2`. Four peptides hold HPQF and four hold WDYM, as two families of hits in one screen might.
- **Right answer.** HPQF and WDYM, with four sites each. They have no letter in common, and each convinces when its four peptides are searched alone. SPEC.md says that a sequence may have no site, and that a motif is masked to look for another. README.md warns of a blend only between a motif and its own reverse complement.
- **What it did.** It returned one motif, HDQF, with eight sites, and called it convincing, at 25.4 bits against -2.4 for its best trial. No peptide holds HDQF. Seeds 1 to 4 give the same motif.
- **In DNA.** Take `halves(s, "AGATAAGCGC", "ATGACACGTG")` for s from 0 to 19, with `width: 10, motifs: 2`. These are the ticket's two words, each exact in half of the sequences. In all 20 sets the first motif was convincing and had sites in both halves, and the second was neither word. In 15, the first was neither word too. For s = 2 it's AGACAAGCGC, with 100 sites and 570 bits, and no sequence holds that word. For s = 0 it's AGATAAGCGC, but half of its sites are the other word's, and `motifs: 5` doesn't find that word.
- **How far it goes.** All 20 still merge with `restarts: 20`, `mask_within: 1` or `:letters`, and 16 do on both strands. Pairs of random words merged in 5 of 20 sets at width 10, and in 13 at width 20. With `restarts: 20`, which finds bug 2's motif, that rises to 8 and 17. It's rarer with imperfect copies or unequal groups. Both words were always found when a quarter of the sequences held both and a quarter neither.

### Bug 4: where the sequences differ in GC, a long exact motif is missed or doesn't convince

- **Input.** `uneven(s, 0.25, 0.75, "TGACGTCATCGAGCTTAGCA", 20)` for s from 0 to 4, with `width: 20`. Each of 2,000 random sequences has its own share of G and C, from 25% to 75%, and 20 of them hold the same 20 letters.
- **Right answer.** That word, with 20 sites, convincing. Chance would hardly spell it once in all of the data. README.md says that planted motifs are found even when few sequences have them. It excuses only a faint or short one, and gives no warning about composition. With `uneven(s, 0.5, 0.5, …)` the word convinces in all five sets, by about 360 bits.
- **What it did.** In all five sets it returned an unconvincing motif of just A and T or just G and C, with 334 to 406 sites, such as TAAATTTTAATTTTAATTTA for s = 0. With `motifs: 5` the word comes second, with its 20 sites, but is unconvincing in all five: for s = 0 it has 356 bits, and its best trial 438. That label follows rule 5, but a user would throw a real find away.
- **How far it goes.** `restarts: 20` doesn't help, and on both strands nothing convinces either. With GC from 30% to 70%, 20 copies convince in all five sets, but in only one under `:letters`. Ten copies then convince in none, though they do in all five at an even 50%. A 12-letter word in 5% or 10% of up to 1,000 sequences convinced even with GC from 20% to 80%, which fits what the first review saw.

I have no new gaps for the owner. Those in the first review still stand.
