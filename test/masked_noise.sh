#!/bin/sh
# Checks that later motifs seldom convince even where `mask_within` masks much of the noise.
exec sh checks/run.sh masked_noise
