#!/bin/sh
# Checks that a seed gives the same answer in another process, on another number of cores.
set -eu

on_four=$(STET_CORES=4 sh checks/run.sh answers)
on_one=$(STET_CORES=1 sh checks/run.sh answers)
if [ "$on_one" != "$on_four" ]; then
  printf 'on one core:\n%s\non four:\n%s\n' "$on_one" "$on_four"
  exit 1
fi
