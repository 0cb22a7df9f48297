#!/bin/sh
# A parcel's answer mustn't depend on the number of cores. vectors.sh runs with all of them.
set -e

mkdir -p tmp
stet build tests/stress.stet -o tmp/cores
for cores in 1 3; do
  STET_CORES=$cores tmp/cores
done
