#!/bin/sh
# Runs the optimized package on noise, with the default options and real threads.
set -eu

work=$(mktemp -d)
trap 'rm -rf "$work"' EXIT
stet build noise/main.stet -o "$work/noise"
STET_CORES=4 "$work/noise" 300 given > "$work/several"

# In a fair comparison, each rank from 0 to 19 is equally likely. The limits are three standard
# deviations. The mean is the sharper test: trials of only 10 sweeps bring it down to 6.6.
awk '
  { total += $1; convincing += ($2 == "convincing") }
  END {
    printf "noise convinced in %d of %d runs, and its mean rank was %.2f\n", convincing, NR, total / NR
    exit !(NR == 300 && convincing <= 26 && 8.5 <= total / NR && total / NR <= 10.5)
  }
' "$work/several"

# On both strands, about 10 of 200 should convince.
STET_CORES=4 "$work/noise" 200 both > "$work/both"
awk '
  { total += $1; convincing += ($2 == "convincing") }
  END {
    printf "on both strands, it did in %d of %d, and its mean rank was %.2f\n", convincing, NR, total / NR
    exit !(NR == 200 && convincing <= 20 && 8.3 <= total / NR && total / NR <= 10.7)
  }
' "$work/both"

# The first motif takes the data's best chance pattern, so a second one's ranks aren't even. With the
# first one's copies masked too, still no more than about 5 of 100 should convince.
STET_CORES=4 "$work/noise" 100 both 2 > "$work/masked"
awk '
  { convincing += ($2 == "convincing") }
  END {
    printf "after masking copies, a second motif did in %d of %d\n", convincing, NR
    exit !(NR == 100 && convincing <= 11)
  }
' "$work/masked"

# A seed gives the same answer in another process, on another number of cores.
STET_CORES=1 "$work/noise" 20 given > "$work/one"
head -n 20 "$work/several" | cmp - "$work/one"
STET_CORES=1 "$work/noise" 20 both > "$work/one"
head -n 20 "$work/both" | cmp - "$work/one"
