#!/bin/sh
# Measures the prunings that README.md gives under Size, in an optimized build. Run it from the
# project's top.
set -e
stet build test/pruning_benchmark.stet -o tmp/pruning_benchmark
tmp/pruning_benchmark larger
