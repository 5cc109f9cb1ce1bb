#!/bin/sh
# Streams 65,536 tiles of one image through the optimized code. The benchmark panics if a tile is
# lost or misplaced, or if adding, canceling or announcing them all takes as long as a second.
set -e
stet build bench/tiles.stet -o tmp/tiles
tmp/tiles
