# motif

Finds an unknown short pattern that recurs imperfectly across many sequences, by Gibbs sampling, and checks it against shuffled data.
