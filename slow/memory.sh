#!/bin/sh
# Compares the resident memory of full receivers with what README.md says. That depends on the
# machine, so it's run by hand.
set -eu

stet build slow/memory.stet -o tmp/memory
tmp/memory 1024 0 0
tmp/memory 4 0 0
tmp/memory 64 0 0
tmp/memory 1024 1048576 1

# The allocator treats sizes differently, so these go from nothing to gigabytes, with each setting.
# It adds most for tens of megabytes.
for mebibytes in 0 3 27 35 44 61 128 219 2187; do
  tmp/memory $mebibytes 0 1
  tmp/memory $mebibytes 4096 0
  tmp/memory $mebibytes 400000 1
  tmp/memory $mebibytes 840000 0
done

tmp/memory 0 16777216 0
tmp/memory 243 16777216 1
