#!/bin/sh
# Plays the open-world load through the optimized code. It panics if an asset isn't on the card when
# it's announced. The digest covers every command and answer, so tuning mustn't change it.
set -e
stet build bench/open_world.stet -o tmp/open_world
test "$(tmp/open_world check)" = "1021984 assets and 13499 MiB arrived, with digest 9366211519445516265"
