#!/bin/sh
# Checks that later motifs in noise seldom convince.
exec sh checks/run.sh later_in_noise
