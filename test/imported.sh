#!/bin/sh
# Releases README's example in a project of its own. A user's release would have to prove any
# `proved require` again, without the proofs that are saved here, so the package has none.
set -e
if grep -n 'proved require' *.stet; then exit 1; fi

package=$PWD
project=$(mktemp -d)
trap 'rm -rf "$project"' EXIT
cd "$project"
stet new . tool empty
stet add "$package" engine/staging
sed -n '/^```stet$/,/^```$/p' "$package/README.md" | sed '1d;$d' > src/main.stet
rm -f src/main.tests
stet release
test "$(out/main)" = "asset 7 is ready in frame 3"
