#!/bin/sh
# Releases README's examples in a project of its own. A user's release would have to prove any
# `proved require` again, without the proofs that are saved here, so the package has none.
set -e
if grep -n 'proved require' *.stet; then exit 1; fi

package=$PWD
project=$(mktemp -d)
trap 'rm -rf "$project"' EXIT
cd "$project"
stet new . tool empty
stet add "$package" engine/staging
rm -f src/main.tests

release_example() {
  awk -v wanted="$1" '/^```/ { shown = $0 == "```stet" && ++seen == wanted; next } shown' \
    "$package/README.md" > src/main.stet
  stet release
}

release_example 1
test "$(out/main)" = "asset 7 is ready in frame 3"

release_example 2
test "$(out/main)" = "waiting for fence 1
asset 2 is ready"

release_example 3
test "$(out/main)" = "tile 0 is ready in frame 0
tile 1 is ready in frame 0
tile 2 is ready in frame 1"

release_example 4
test "$(out/main)" = "loaded in 11 frames"
