#!/bin/sh
# Runs the optimized package on sets of noise of a real size, with the default effort. It takes a few
# minutes. Run it from the project's top.
set -eu

work=$(mktemp -d)
trap 'rm -rf "$work"' EXIT
stet build checks/main.stet -o "$work/cases"
"$work/cases" masked_noise uneven_noise
