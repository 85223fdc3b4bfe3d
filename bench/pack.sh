#!/bin/sh
# Solves a pack of 100 labyrinths, one after another, and prints the time and the peak memory.
# Run it from the project's top, after `stet build`. The answers go to tmp/pack.out.
set -eu

if [ ! -f tmp/pack/100.txt ]; then
  stet build bench/make_level.stet -o tmp/make_level
  mkdir -p tmp/pack
  for seed in $(seq 100); do tmp/make_level "$seed" > "tmp/pack/$seed.txt"; done
fi

PROGRAM=${PROGRAM:-tmp/main} env time -q -f '%e s, %M KB' \
  sh -c 'for level in tmp/pack/*.txt; do echo "$level"; "$PROGRAM" solve "$level"; done' \
  > tmp/pack.out || true
