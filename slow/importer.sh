#!/bin/sh
# Releases, proves and runs the README's example in a project of its own. A program checks the code
# that takes its callbacks again, so that can fail there although it passes here. Some of those
# checks are only made by a release.
set -eu

package=$PWD
work=$(mktemp -d)
trap 'rm -rf "$work"' EXIT

stet new "$work/importer" tool empty
cd "$work/importer"
stet add "$package" net/reassembly
rm -f src/*.tests
sed -n '/^```stet$/,/^```$/p' "$package/README.md" | grep -v '^```' > src/main.stet
stet release
test "$(out/main)" = "Too long for one packet"
stet prove --thorough
test "$(stet run src/main.stet)" = "Too long for one packet"
