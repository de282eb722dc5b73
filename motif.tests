import ./src/masking { mask }
import ./src/shuffle { shuffled }
import /support/draw { noise }
import /support/plain_copies { plain_copies }

// Counting how often noise convinces takes hundreds of runs to show a slightly weaker trial, so
// this repeats each search and compares exactly. It uses noise, where more effort still pays.
test "the real data and each of its shuffles get the very search that the caller asked for" {
  set_time_limit(120s)
  asked = each(
    Options { width: 8 },
    Options { width: 8, trials: 4, restarts: 1, sweeps: 1000, seed: 1 },
    Options { width: 8, trials: 4, restarts: 40, sweeps: 1, seed: 2 },
    Options { width: 8, trials: 99, restarts: 1, sweeps: 1, seed: 3 },
    Options { width: 6, trials: 4, sweeps: 3, seed: -3, motifs: 3, background: :letters },
    Options { width: 6, trials: 4, sweeps: 3, seed: 4, motifs: 2, alphabet: protein },
    Options { width: 6, trials: 4, sweeps: 3, seed: 5, motifs: 2, strands: :both },
    Options { width: 6, trials: 4, sweeps: 3, seed: 6, motifs: 3, mask_within: 2 },
  )

  var source = random.new(1)
  sequences = noise(edit source, 15, 80)
  found = discover(sequences, asked)
  expect found.size == asked.motifs

  standard = standardized(encode(sequences, asked.alphabet, partners_for(asked)))
  var remaining = copy standard, masking = Masking(standard), seeds = random.new(asked.seed)
  for motif in found {
    find = search(remaining, asked, seeds.next()) else panic("every sequence has room")
    expect find.score == motif.score

    trials_seed = seeds.next()
    for trial in 0..asked.trials {
      var rng = random.stream(trials_seed, trial)
      control = shuffled(masking, options.background_for(asked), edit rng)
      expect (control.partners is not none) == (asked.strands is :both)
      expect search(control, asked, rng.next())?.score == motif.shuffled_scores[trial]
    }

    mask(edit remaining, find.sites + plain_copies(motif, sequences, asked))
    masking.add_sites(find.sites)
    if asked.mask_within is some(within) { masking.add_copies(motif.counts, within) }
    expect masking.remaining == remaining
  }
}
