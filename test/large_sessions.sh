#!/bin/sh
# Plays random sessions with large rings through the optimized code, on all the cores. It panics if a
# rule is broken, and the last seed that it logged is the one to try in a test.
set -e
stet build tests/large_play.stet -o tmp/large_sessions
tmp/large_sessions
