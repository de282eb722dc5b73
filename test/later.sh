#!/bin/sh
# Checks that later motifs in noise seldom convince, with the options that make masking matter most.
set -eu

work=$(mktemp -d)
trap 'rm -rf "$work"' EXIT
stet build checks/main.stet -o "$work/cases"
"$work/cases" noise_with_any_mask short_noise
