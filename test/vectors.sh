#!/bin/sh
# The other tests run vector code a lane at a time. This compares the processor's real instructions
# with the plain version, with and without AVX-512.
set -e

mkdir -p tmp
stet build tests/stress.stet -o tmp/stress
tmp/stress
stet build tests/stress.stet --no-avx512 -o tmp/stress-narrow
tmp/stress-narrow
stet build bench/main.stet -o tmp/bench
tmp/bench
