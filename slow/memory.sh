#!/bin/sh
# Compares the resident memory of full receivers with what README.md says. That depends on the
# machine, so it's run by hand.
set -eu

stet build slow/memory.stet -o tmp/memory
tmp/memory 1024 0
tmp/memory 4 0
tmp/memory 64 0
tmp/memory 1024 1048576
