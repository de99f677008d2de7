#!/bin/sh
# Compares a large sorter with the plain model, through other random edits on each number of cores.
set -eu

stet build tests/cores.stet -o tmp/cores

for cores in 2 3 4; do
  STET_CORES=$cores tmp/cores "$cores"
done
