#!/bin/sh
# Proves and runs the README's example in a project of its own. A program proves the claims that it
# relies on again, with its own callbacks, so they can fail there although they pass here.
set -eu

package=$PWD
work=$(mktemp -d)
trap 'rm -rf "$work"' EXIT

stet new "$work/importer" tool empty
cd "$work/importer"
stet add "$package" net/reassembly
rm -f src/*.tests
sed -n '/^```stet$/,/^```$/p' "$package/README.md" | grep -v '^```' > src/main.stet
stet prove --thorough
test "$(stet run src/main.stet)" = "Too long for one packet"
