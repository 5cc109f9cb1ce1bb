#!/bin/sh
# Releases README's example in a project of its own. That proves the package's `proved require`s
# again, with none of the proofs that are saved here. Run it from the package's folder.
set -e
package=$PWD
project=$(mktemp -d)
trap 'rm -rf "$project"' EXIT
cd "$project"
stet new . tool empty
stet add "$package" engine/staging
sed -n '/^```stet$/,/^```$/p' "$package/README.md" | sed '1d;$d' > src/main.stet
rm -f src/main.tests
stet release
test "$(out/main)" = "asset 7 is ready in frame 3"
