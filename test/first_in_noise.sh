#!/bin/sh
# Checks that the first motif in noise ranks evenly among its shuffles, with the default options.
exec sh checks/run.sh first_in_noise
