#!/bin/sh
# Runs the optimized package on sets of a real size, with motifs planted in them.
set -eu

work=$(mktemp -d)
trap 'rm -rf "$work"' EXIT
stet build checks/main.stet -o "$work/cases"
"$work/cases" two_families imperfect_copies two_parts uneven_gc either_strand masked_copies
