#!/bin/sh
# Runs the optimized package on sequences that hold several copies of a motif. As an ordinary test,
# these twenty searches would take minutes.
set -eu

work=$(mktemp -d)
trap 'rm -rf "$work"' EXIT
stet build enhancers/main.stet -o "$work/enhancers"
"$work/enhancers" > "$work/sets"

awk '
  $1 == "AGATAAGCGC" && $2 == "AGATAAGCGC" { came_back++ }
  $3 == "true" { same_first++ }
  $4 == "ATGACACGTG" && $5 == "convincing" { found_other++ }
  END {
    printf "of %d sets, the motif came back in %d without mask_within\n", NR, came_back
    printf "with it, the first was the same in %d, and the other was second in %d\n", same_first, found_other
    exit !(NR == 10 && came_back >= 9 && same_first == 10 && found_other >= 9)
  }
' "$work/sets"
