#!/bin/sh
# Streams gigabytes through the optimized code. The benchmark panics if an asset is lost, or isn't on
# the card when it's announced.
set -e
stet build bench/main.stet -o tmp/full_size
tmp/full_size
