#!/bin/sh
# Measures the prunings that README.md gives under Size, in an optimized build. Run it from the
# project's top.
set -e
stet build test/large_pruning.stet -o tmp/large_pruning
tmp/large_pruning larger
