#!/bin/sh
# Checks that no motif often convinces in noise of a real size, with the default effort. It takes a few
# minutes, so the gate leaves it out. Run it from the project's top.
exec sh checks/run.sh large_noise
