#!/bin/sh
# Runs the benchmark, which fails if it misses its limits. Only an optimized build is worth timing.
set -e
mkdir -p tmp
stet build bench/main.stet -o tmp/bench
tmp/bench
