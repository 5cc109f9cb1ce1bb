#!/bin/sh
# Changes the limits in every frame through the optimized code, with 500,000 assets waiting. The
# benchmark panics if an answer is wrong, or if a change is so slow that it must have visited them all.
set -e
stet build bench/limits.stet -o tmp/limits
tmp/limits
