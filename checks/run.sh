#!/bin/sh
# Builds checks/main.stet, optimized, and runs one group or one check. Run it from the project's top.
set -eu

work=$(mktemp -d)
trap 'rm -rf "$work"' EXIT
stet build checks/main.stet -o "$work/checks" >&2
"$work/checks" "$@"
