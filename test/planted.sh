#!/bin/sh
# Checks that words which are planted in sets of a real size are found.
exec sh checks/run.sh planted
