#!/bin/sh
# The other tests run vector code a lane at a time, and the proofs are about the source. This compares
# the processor's real instructions with the plain version, with and without AVX-512.
set -e

mkdir -p tmp
for program in tests/stress.stet bench/main.stet; do
  stet build "$program" -o tmp/compare
  tmp/compare
  stet build "$program" --no-avx512 -o tmp/compare
  tmp/compare
done
