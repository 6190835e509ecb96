#!/bin/sh
# The limits on time are for an optimized build.
set -e
mkdir -p tmp
stet build bench/main.stet -o tmp/bench
tmp/bench
